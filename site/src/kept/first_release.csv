Zoë’s “mudflat” survey
"Nurse: $22,068.75 falls before the project starts, and is left out of both tables."
"Conference: $2,500.00 falls before the project starts, and is left out of both tables."
"Not confirmed, and so not counted: Publication fees, Tuition, Unicorn, Reagents for the pilot."
""
By project year,Year 1 (Nov 2027 – Oct 2028),Year 2 (Nov 2028 – Oct 2029),Year 3 (Nov 2029 – Oct 2030),Total
Staff and postdocs,114966.00,88036.03,0.00,203002.03
Senior personnel,23520.38,24225.98,24952.77,72699.13
Students,7200.00,0.00,0.00,7200.00
Equipment,48000.00,0.00,0.00,48000.00
Travel,7300.00,7300.00,9700.00,24300.00
Supplies,11706.00,11404.00,10800.00,33910.00
Tuition,0.00,0.00,0.00,0.00
Subawards,15000.00,40000.00,40000.00,95000.00
Other costs,0.00,0.00,0.00,0.00
Benefits,43950.83,34954.80,6986.78,85892.41
Direct costs,271643.21,205920.81,92439.55,570003.57
Eligible for overhead,223643.21,200920.81,52439.55,477003.57
Overhead at 54.5%,121885.55,109501.84,28579.55,259966.94
Total,393528.76,315422.65,121019.10,829970.51
""
By fiscal year,FY 2028 (Nov 2027 – Sep 2028),FY 2029 (Oct 2028 – Sep 2029),FY 2030 (Oct 2029 – Sep 2030),FY 2031 (Oct 2030),Total
Staff and postdocs,107318.25,90133.95,5549.83,0.00,203002.03
Senior personnel,21521.53,24166.02,24891.00,2120.58,72699.13
Students,7200.00,0.00,0.00,0.00,7200.00
Equipment,48000.00,0.00,0.00,0.00,48000.00
Travel,4400.00,7300.00,9500.00,3100.00,24300.00
Supplies,10730.50,11479.50,10800.00,900.00,33910.00
Tuition,0.00,0.00,0.00,0.00,0.00
Subawards,13750.00,37916.67,40000.00,3333.33,95000.00
Other costs,0.00,0.00,0.00,0.00,0.00
Benefits,40943.87,35609.34,8745.43,593.77,85892.41
Direct costs,253864.15,206605.48,99486.26,10047.68,570003.57
Eligible for overhead,205864.15,204938.81,59486.26,6714.35,477003.57
Overhead at 54.5%,112195.96,111691.65,32420.01,3659.32,259966.94
Total,366060.11,318297.13,131906.27,13707.00,829970.51
