Salt marsh carbon study
"Not confirmed, and so not counted: Technician, Publication fees."
""
By project year,Year 1 (Sep 2027 – Aug 2028),Year 2 (Sep 2028 – Aug 2029),Year 3 (Sep 2029 – Aug 2030),Total
Senior personnel,49771.67,50710.06,51676.62,152158.35
Staff and postdocs,62310.00,64179.30,0.00,126489.30
Students,7200.00,0.00,0.00,7200.00
Equipment,50499.50,0.00,0.00,50499.50
Travel,4800.00,4800.00,4800.00,14400.00
Supplies,10800.00,10800.00,10800.00,32400.00
Tuition,0.00,0.00,0.00,0.00
Subawards,0.00,40000.00,40000.00,80000.00
Other costs,0.00,0.00,0.00,0.00
Benefits,34451.27,34736.19,14469.46,83656.92
Direct costs,219832.44,205225.55,121746.08,546804.07
Eligible for overhead,169332.94,205225.55,91746.08,466304.57
Overhead at 54.5%,92286.45,111847.92,50001.61,254135.98
Total,312118.89,317073.47,171747.69,800940.05
Pay above the salary cap,4175.00,4855.00,5555.40,14585.40
""
By fiscal year,FY 2028 (Sep 2027 – Jun 2028),FY 2029 (Jul 2028 – Jun 2029),FY 2030 (Jul 2029 – Jun 2030),FY 2031 (Jul – Aug 2030),Total
Senior personnel,16386.11,50078.34,51025.93,34667.97,152158.35
Staff and postdocs,51666.67,63860.00,10962.63,0.00,126489.30
Students,2400.00,4800.00,0.00,0.00,7200.00
Equipment,50499.50,0.00,0.00,0.00,50499.50
Travel,4000.00,4800.00,4800.00,800.00,14400.00
Supplies,9000.00,10800.00,10800.00,1800.00,32400.00
Tuition,0.00,0.00,0.00,0.00,0.00
Subawards,0.00,33333.33,40000.00,6666.67,80000.00
Other costs,0.00,0.00,0.00,0.00,0.00
Benefits,21313.44,34841.14,17795.30,9707.04,83656.92
Direct costs,155265.72,202512.81,135383.86,53641.68,546804.07
Eligible for overhead,104766.22,202512.81,112050.53,46975.01,466304.57
Overhead at 54.5%,57097.59,110369.48,61067.53,25601.38,254135.98
Total,212363.31,312882.29,196451.39,79243.06,800940.05
Pay above the salary cap,1243.52,4397.22,5083.89,3860.77,14585.40
""
Person-months by project year,Year 1 (Sep 2027 – Aug 2028),Year 2 (Sep 2028 – Aug 2029),Year 3 (Sep 2029 – Aug 2030),Total
PI (summer),2.00,2.00,2.00,6.00
Postdoc (calendar),12.00,12.00,0.00,24.00
Co-PI (summer),1.00,1.00,1.00,3.00
Total person-months,15.00,15.00,3.00,33.00
""
Person-months by fiscal year,FY 2028 (Sep 2027 – Jun 2028),FY 2029 (Jul 2028 – Jun 2029),FY 2030 (Jul 2029 – Jun 2030),FY 2031 (Jul – Aug 2030),Total
PI (summer),0.67,2.00,2.00,1.33,6.00
Postdoc (calendar),10.00,12.00,2.00,0.00,24.00
Co-PI (summer),0.33,1.00,1.00,0.67,3.00
Total person-months,11.00,15.00,5.00,2.00,33.00
