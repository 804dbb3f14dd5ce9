Untitled budget
"Freezer: $10,000.00 falls after the project ends, and is left out of both tables."
"Not confirmed, and so not counted: Laptop, Reagents, Fieldwork, Centrifuge."
""
By project year,Year 1 (Sep 2027 – Aug 2028),Year 2 (Sep 2028 – Aug 2029),Year 3 (Sep 2029 – Feb 2030),Total
Senior personnel,0.00,0.00,0.00,0.00
Staff and postdocs,63972.27,0.00,0.00,63972.27
Students,0.00,0.00,0.00,0.00
Equipment,0.00,0.00,10000.00,10000.00
Travel,666.67,3333.33,0.00,4000.00
Supplies,0.00,0.00,0.00,0.00
Tuition,0.00,0.00,0.00,0.00
Subawards,100000.00,100000.00,0.00,200000.00
Other costs,0.00,3000.00,3000.00,6000.00
Benefits,20471.13,0.00,0.00,20471.13
Direct costs,185110.07,106333.33,13000.00,304443.40
Eligible for overhead,135110.07,56333.33,3000.00,194443.40
Overhead at 54.5%,73634.99,30701.66,1635.00,105971.65
Total,258745.06,137034.99,14635.00,410415.05
""
By fiscal year,FY 2028 (Sep 2027 – Jun 2028),FY 2029 (Jul 2028 – Jun 2029),FY 2030 (Jul 2029 – Feb 2030),Total
Senior personnel,0.00,0.00,0.00,0.00
Staff and postdocs,53045.00,10927.27,0.00,63972.27
Students,0.00,0.00,0.00,0.00
Equipment,0.00,0.00,10000.00,10000.00
Travel,0.00,4000.00,0.00,4000.00
Supplies,0.00,0.00,0.00,0.00
Tuition,0.00,0.00,0.00,0.00
Subawards,83333.33,100000.00,16666.67,200000.00
Other costs,0.00,2000.00,4000.00,6000.00
Benefits,16974.40,3496.73,0.00,20471.13
Direct costs,153352.73,120424.00,30666.67,304443.40
Eligible for overhead,120019.40,70424.00,4000.00,194443.40
Overhead at 54.5%,65410.57,38381.08,2180.00,105971.65
Total,218763.30,158805.08,32846.67,410415.05
