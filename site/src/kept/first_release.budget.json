{"title":"Zoë’s “mudflat” survey","project":{"start":24334,"months":36},"planned_start":24332,"fiscal_year_start":10,"overhead_rate":54.50,"categories":[{"id":2,"name":"Staff and postdocs","keywords":"technician, tech, postdoc, coordinator, analyst, programmer, nurse, manager, staff","benefits":32.00,"gets_raises":true,"overhead":"charged"},{"id":1,"name":"Senior personnel","keywords":"pi, co-pi, investigator, professor, faculty, summer salary","benefits":28.00,"gets_raises":true,"overhead":"charged"},{"id":3,"name":"Students","keywords":"student, undergrad, undergraduate, research assistant, ra, gra","benefits":8.00,"gets_raises":true,"overhead":"charged"},{"id":4,"name":"Equipment","keywords":"microscope, freezer, spectrometer, sequencer, centrifuge, instrument, server","benefits":0.00,"gets_raises":false,"overhead":"excluded"},{"id":5,"name":"Travel","keywords":"conference, trip, fieldwork, flight, meeting, mileage","benefits":0.00,"gets_raises":false,"overhead":"charged"},{"id":6,"name":"Supplies","keywords":"reagent, consumable, material, laptop, software, license, kit, sensor","benefits":0.00,"gets_raises":false,"overhead":"charged"},{"id":7,"name":"Tuition","keywords":"","benefits":0.00,"gets_raises":false,"overhead":"excluded"},{"id":8,"name":"Subawards","keywords":"subaward, subcontract, sub-award","benefits":0.00,"gets_raises":false,"overhead":{"capped":50000.00}},{"id":9,"name":"Other costs","keywords":"publication, consultant, fee, incentive, sequencing, computing","benefits":0.00,"gets_raises":false,"overhead":"charged"}],"raises":[{"id":1,"from":24342,"rate":3.00,"is_yearly":true},{"id":2,"from":24333,"rate":1.25,"is_yearly":false}],"pay_scale":[{"id":1,"role":"technician","pay":52000.00},{"id":2,"role":"postdoc","pay":62000.00}],"lines":[{"id":1,"quote":[{"text":"PI, ","role":"plain"},{"text":"2 summer months","role":"quantity"},{"text":" at ","role":"plain"},{"text":"$138,000 a year","role":"price"}],"name":"PI","category_id":1,"quantity":"1/6","price":138000.00,"basis":"yearly","timing":{"start":{"project_month":1},"end":"with_project"},"doubts":[],"is_confirmed":true},{"id":2,"quote":[{"text":"a postdoc at ","role":"plain"},{"text":"$62k/yr","role":"price"},{"text":", ","role":"plain"},{"text":"years 1-2","role":"timing"}],"name":"Postdoc","category_id":2,"quantity":"1","price":62000.00,"basis":"yearly","timing":{"start":{"project_month":1},"end":{"through":{"project_month":24}}},"doubts":[],"is_confirmed":true},{"id":3,"quote":[{"text":"undergrad, ","role":"plain"},{"text":"400 hours","role":"quantity"},{"text":" at ","role":"plain"},{"text":"$18/hr","role":"price"},{"text":" ","role":"plain"},{"text":"in summer 2028","role":"timing"}],"name":"Undergrad","category_id":3,"quantity":"400","price":18.00,"basis":"total","timing":{"start":{"date":24341},"end":{"through":{"date":24343}}},"doubts":[],"is_confirmed":true},{"id":4,"quote":[{"text":"spectrometer, ","role":"plain"},{"text":"$48,000","role":"price"},{"text":", quote is ","role":"plain"},{"text":"for November 2027","role":"timing"}],"name":"Spectrometer","category_id":4,"quantity":"1","price":48000.00,"basis":"total","timing":{"start":{"date":24334},"end":{"after":1}},"doubts":[],"is_confirmed":true},{"id":5,"quote":[{"text":"conference trips, ","role":"plain"},{"text":"2","role":"quantity"},{"text":" at ","role":"plain"},{"text":"$2,400 each per year","role":"price"}],"name":"Conference trips","category_id":5,"quantity":"2","price":2400.00,"basis":"yearly","timing":{"start":{"project_month":1},"end":"with_project"},"doubts":[],"is_confirmed":true},{"id":6,"quote":[{"text":"reagents ","role":"plain"},{"text":"$900/month","role":"price"},{"text":" ","role":"plain"},{"text":"throughout","role":"timing"}],"name":"Reagents","category_id":6,"quantity":"1","price":900.00,"basis":"monthly","timing":{"start":{"project_month":1},"end":"with_project"},"doubts":[],"is_confirmed":true},{"id":7,"quote":[{"text":"subaward to Coastal State, ","role":"plain"},{"text":"$40,000 a year","role":"price"},{"text":" ","role":"plain"},{"text":"in years 2-3","role":"timing"}],"name":"Subaward to Coastal State","category_id":8,"quantity":"1","price":40000.00,"basis":"yearly","timing":{"start":{"project_month":13},"end":{"through":{"project_month":36}}},"doubts":[],"is_confirmed":true},{"id":8,"quote":[{"text":"half a","role":"quantity"},{"text":" technician ","role":"plain"},{"text":"for eighteen months starting in March","role":"timing"}],"name":"Technician","category_id":2,"quantity":"0.5","price":52000.00,"basis":"yearly","timing":{"start":{"date":24338},"end":{"after":18}},"doubts":[],"is_confirmed":true},{"id":9,"quote":[{"text":"publication fees ","role":"plain"},{"text":"$6,000","role":"price"},{"text":" ","role":"plain"},{"text":"in the final year","role":"timing"}],"name":"Publication fees","category_id":9,"quantity":"1","price":6000.00,"basis":"total","timing":{"start":{"project_month":25},"end":{"through":{"project_month":36}}},"doubts":[],"is_confirmed":false},{"id":10,"quote":[{"text":"nurse ","role":"plain"},{"text":"$50,000 a year","role":"price"},{"text":" ","role":"plain"},{"text":"from July 2027 to June 2028","role":"timing"}],"name":"Nurse","category_id":2,"quantity":"1","price":50000.00,"basis":"yearly","timing":{"start":{"date":24330},"end":{"through":{"date":24341}}},"doubts":[],"is_confirmed":true},{"id":11,"quote":[{"text":"conference ","role":"plain"},{"text":"$2,500","role":"price"},{"text":" ","role":"plain"},{"text":"every October","role":"timing"}],"name":"Conference","category_id":5,"quantity":"1","price":2500.00,"basis":"repeated","timing":{"start":{"date":24333},"end":"with_project"},"doubts":[],"is_confirmed":true},{"id":12,"quote":[{"text":"software ","role":"plain"},{"text":"$75.50 a month","role":"price"},{"text":" ","role":"plain"},{"text":"until June 2029","role":"timing"}],"name":"Software","category_id":6,"quantity":"1","price":75.50,"basis":"monthly","timing":{"start":{"project_month":1},"end":{"through":{"date":24353}}},"doubts":[],"is_confirmed":true},{"id":13,"quote":[{"text":"subaward to coastal state, ","role":"plain"},{"text":"$15,000","role":"price"},{"text":" ","role":"plain"},{"text":"in year 1","role":"timing"}],"name":"Subaward to coastal state","category_id":8,"quantity":"1","price":15000.00,"basis":"total","timing":{"start":{"project_month":1},"end":{"through":{"project_month":12}}},"doubts":[],"is_confirmed":true},{"id":14,"quote":[{"text":"Tuition ","role":"plain"},{"text":"$14,000 a year","role":"price"},{"text":", rising ","role":"plain"},{"text":"5%","role":"quantity"},{"text":" annually","role":"plain"}],"name":"Tuition","category_id":7,"quantity":"0.05","price":14000.00,"basis":"yearly","timing":{"start":{"project_month":1},"end":"with_project"},"doubts":[],"is_confirmed":false},{"id":15,"quote":[{"text":"a unicorn ","role":"plain"},{"text":"in year 2","role":"timing"}],"name":"Unicorn","quantity":"1","basis":"total","timing":{"start":{"project_month":13},"end":{"through":{"project_month":24}}},"doubts":[],"is_confirmed":false},{"id":16,"quote":[{"text":"reagents for the pilot ","role":"plain"},{"text":"$500","role":"price"}],"name":"Reagents for the pilot","category_id":6,"quantity":"1","price":500.00,"basis":"total","timing":{"start":{"project_month":1},"end":"with_project"},"doubts":["No date is given, so I spread it over the whole project."],"is_confirmed":false},{"id":17,"quote":[],"name":"Boat hire","category_id":5,"quantity":"2/3","price":300.00,"basis":"monthly","timing":{"start":{"project_month":25},"end":"with_project"},"doubts":[],"is_confirmed":true}]}