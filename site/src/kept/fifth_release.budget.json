{"title":"","project":{"start":24332,"months":36},"planned_start":24332,"fiscal_year_start":7,"overhead_rate":54.50,"categories":[{"id":1,"name":"Senior personnel","keywords":"pi, co-pi, investigator, professor, faculty, summer salary","benefits":28.00,"gets_raises":true,"is_pay":true,"overhead":"charged"},{"id":2,"name":"Staff and postdocs","keywords":"technician, tech, postdoc, coordinator, analyst, programmer, nurse, manager, staff","benefits":32.00,"gets_raises":true,"is_pay":true,"overhead":"charged"},{"id":3,"name":"Students","keywords":"student, undergrad, undergraduate, research assistant, ra, gra","benefits":8.00,"gets_raises":true,"is_pay":true,"overhead":"charged"},{"id":4,"name":"Equipment","keywords":"microscope, freezer, spectrometer, sequencer, centrifuge, instrument, server","benefits":0.00,"gets_raises":false,"is_pay":false,"overhead":"excluded"},{"id":5,"name":"Travel","keywords":"conference, trip, fieldwork, flight, meeting, mileage","benefits":0.00,"gets_raises":false,"is_pay":false,"overhead":"charged"},{"id":6,"name":"Supplies","keywords":"reagent, consumable, material, laptop, software, license, kit, sensor","benefits":0.00,"gets_raises":false,"is_pay":false,"overhead":"charged"},{"id":7,"name":"Tuition","keywords":"","benefits":0.00,"gets_raises":false,"is_pay":false,"overhead":"excluded"},{"id":8,"name":"Subawards","keywords":"subaward, subcontract, sub-award","benefits":0.00,"gets_raises":false,"is_pay":false,"overhead":{"capped":50000.00}},{"id":9,"name":"Other costs","keywords":"publication, consultant, fee, incentive, sequencing, computing","benefits":0.00,"gets_raises":false,"is_pay":false,"overhead":"charged"}],"raises":[{"id":1,"from":24342,"rate":3.00,"is_yearly":true}],"pay_quoted_as_of":24324,"precision":"cents","pay_scale":[{"id":1,"role":"technician","pay":52000.00},{"id":2,"role":"postdoc","pay":62000.00}],"lines":[{"id":1,"quote":[{"text":"PI, ","role":"plain"},{"text":"50% effort","role":"quantity"},{"text":" ","role":"plain"},{"text":"each summer 2028-2030","role":"timing"},{"text":" at ","role":"plain"},{"text":"$300,000 a year","role":"price"}],"name":"PI","category_id":1,"quantity":"0.5","price":300000.00,"basis":"repeated","appointment":"twelve_months","timing":{"start":{"date":24341},"end":{"through":{"date":24371}}},"doubts":[],"is_confirmed":true},{"id":2,"quote":[{"text":"Co-PI, ","role":"plain"},{"text":"25% effort","role":"quantity"},{"text":", ","role":"plain"},{"text":"$108,000/yr","role":"price"},{"text":" (","role":"plain"},{"text":"9 month","role":"timing"},{"text":")","role":"plain"}],"name":"Co-PI","category_id":1,"quantity":"0.25","price":108000.00,"basis":"yearly","appointment":"twelve_months","timing":{"start":{"project_month":1},"end":{"after":9}},"doubts":[],"is_confirmed":true},{"id":3,"quote":[{"text":"half a","role":"quantity"},{"text":" technician ","role":"plain"},{"text":"for six months","role":"timing"},{"text":" at ","role":"plain"},{"text":"$52,000 a year","role":"price"}],"name":"Technician","category_id":2,"quantity":"0.5","price":52000.00,"basis":"yearly","appointment":"twelve_months","timing":{"start":{"project_month":1},"end":{"after":6}},"doubts":[],"is_confirmed":true},{"id":4,"quote":[{"text":"Postdoc, ","role":"plain"},{"text":"$60,000 a year","role":"price"},{"text":" ","role":"plain"},{"text":"in FY 2029-2030","role":"timing"}],"name":"Postdoc","category_id":2,"quantity":"1","price":60000.00,"basis":"yearly","appointment":"twelve_months","timing":{"start":{"first_of":[{"term":{"fiscal_year":2029},"from":0,"to":12},0]},"end":{"through":{"date":24371}}},"doubts":[],"is_confirmed":true},{"id":5,"quote":[{"text":"Fieldwork, ","role":"plain"},{"text":"one month a year","role":"quantity"},{"text":", ","role":"plain"},{"text":"$6,000 per year","role":"price"}],"name":"Fieldwork","category_id":5,"quantity":"1","price":6000.00,"basis":"yearly","appointment":"twelve_months","effort":{"season":"calendar","months":"1"},"timing":{"start":{"project_month":1},"end":"with_project"},"doubts":[],"is_confirmed":true}]}