Untitled budget
"Postdoc: $28,847.99 falls after the project ends, and is left out of both tables."
""
By project year,Year 1 (Sep 2027 – Aug 2028),Year 2 (Sep 2028 – Aug 2029),Year 3 (Sep 2029 – Aug 2030),Total
Senior personnel,170250.00,154500.00,159135.00,483885.00
Staff and postdocs,23300.00,62109.00,63972.27,149381.27
Students,0.00,0.00,0.00,0.00
Equipment,0.00,0.00,0.00,0.00
Travel,500.00,500.00,500.00,1500.00
Supplies,0.00,0.00,0.00,0.00
Tuition,0.00,0.00,0.00,0.00
Subawards,0.00,0.00,0.00,0.00
Other costs,0.00,0.00,0.00,0.00
Benefits,55126.00,63134.88,65028.93,183289.81
Direct costs,249176.00,280243.88,288636.20,818056.08
Eligible for overhead,249176.00,280243.88,288636.20,818056.08
Overhead at 54.5%,135800.92,152732.91,157306.73,445840.56
Total,384976.92,432976.79,445942.93,1263896.64
""
By fiscal year,FY 2028 (Sep 2027 – Jun 2028),FY 2029 (Jul 2028 – Jun 2029),FY 2030 (Jul 2029 – Jun 2030),FY 2031 (Jul – Aug 2030),Total
Senior personnel,170250.00,154500.00,159135.00,0.00,483885.00
Staff and postdocs,13000.00,61800.00,63654.00,10927.27,149381.27
Students,0.00,0.00,0.00,0.00,0.00
Equipment,0.00,0.00,0.00,0.00,0.00
Travel,416.67,500.00,500.00,83.33,1500.00
Supplies,0.00,0.00,0.00,0.00,0.00
Tuition,0.00,0.00,0.00,0.00,0.00
Subawards,0.00,0.00,0.00,0.00,0.00
Other costs,0.00,0.00,0.00,0.00,0.00
Benefits,51830.00,63036.00,64927.08,3496.73,183289.81
Direct costs,235496.67,279836.00,288216.08,14507.33,818056.08
Eligible for overhead,235496.67,279836.00,288216.08,14507.33,818056.08
Overhead at 54.5%,128345.69,152510.62,157077.75,7906.50,445840.56
Total,363842.36,432346.62,445293.83,22413.83,1263896.64
""
Person-months by project year,Year 1 (Sep 2027 – Aug 2028),Year 2 (Sep 2028 – Aug 2029),Year 3 (Sep 2029 – Aug 2030),Total
Co-PI (calendar),2.25,0.00,0.00,2.25
Technician (calendar),3.00,0.00,0.00,3.00
Postdoc (calendar),2.00,12.00,12.00,26.00
Total person-months,7.25,12.00,12.00,31.25
""
Person-months by fiscal year,FY 2028 (Sep 2027 – Jun 2028),FY 2029 (Jul 2028 – Jun 2029),FY 2030 (Jul 2029 – Jun 2030),FY 2031 (Jul – Aug 2030),Total
Co-PI (calendar),2.25,0.00,0.00,0.00,2.25
Technician (calendar),3.00,0.00,0.00,0.00,3.00
Postdoc (calendar),0.00,12.00,12.00,2.00,26.00
Total person-months,5.25,12.00,12.00,2.00,31.25
