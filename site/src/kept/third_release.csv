Salt marsh carbon study
"Not confirmed, and so not counted: Technician, Publication fees, Professor."
""
By project year,Year 1 (Sep 2027 – Aug 2028),Year 2 (Sep 2028 – Aug 2029),Year 3 (Sep 2029 – Aug 2030),Total
Senior personnel,53265.00,23808.45,24522.70,101596.15
Staff and postdocs,70350.00,72460.50,8529.63,151340.13
Students,54234.00,13664.33,14076.00,81974.33
Equipment,48000.00,0.00,0.00,48000.00
Travel,4800.00,4800.00,4800.00,14400.00
Supplies,10800.00,10800.00,10800.00,32400.00
Tuition,0.00,0.00,0.00,0.00
Subawards,0.00,40000.00,40000.00,80000.00
Other costs,0.00,0.00,0.00,0.00
Benefits,41764.92,30946.88,10721.92,83433.72
Direct costs,283213.92,196480.16,113450.25,593144.33
Eligible for overhead,235213.92,196480.16,83450.25,515144.33
Overhead at 54.5%,128191.59,107081.69,45480.39,280753.67
Total,411405.51,303561.85,158930.64,873898.00
""
By fiscal year,FY 2028 (Sep 2027 – Jun 2028),FY 2029 (Jul 2028 – Jun 2029),FY 2030 (Jul 2029 – Jun 2030),FY 2031 (Jul – Aug 2030),Total
Senior personnel,44166.67,28840.00,24400.70,4188.78,101596.15
Staff and postdocs,58333.34,72100.00,19449.83,1456.96,151340.13
Students,41400.00,24164.00,14006.00,2404.33,81974.33
Equipment,48000.00,0.00,0.00,0.00,48000.00
Travel,4000.00,4800.00,4800.00,800.00,14400.00
Supplies,9000.00,10800.00,10800.00,1800.00,32400.00
Tuition,0.00,0.00,0.00,0.00,0.00
Subawards,0.00,33333.33,40000.00,6666.67,80000.00
Other costs,0.00,0.00,0.00,0.00,0.00
Benefits,34345.33,33080.32,14176.63,1831.44,83433.72
Direct costs,239245.34,207117.65,127633.16,19148.18,593144.33
Eligible for overhead,191245.34,207117.65,104299.83,12481.51,515144.33
Overhead at 54.5%,104228.71,112879.12,56843.41,6802.43,280753.67
Total,343474.05,319996.77,184476.57,25950.61,873898.00
