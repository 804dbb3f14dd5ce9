{"title":"Salt marsh carbon study","project":{"start":24332,"months":36},"planned_start":24332,"fiscal_year_start":7,"overhead_rate":54.50,"categories":[{"id":1,"name":"Senior personnel","keywords":"pi, co-pi, investigator, professor, faculty, summer salary","benefits":28.00,"gets_raises":true,"is_pay":true,"overhead":"charged"},{"id":2,"name":"Staff and postdocs","keywords":"technician, tech, postdoc, coordinator, analyst, programmer, nurse, manager, staff","benefits":32.00,"gets_raises":true,"is_pay":true,"overhead":"charged"},{"id":3,"name":"Students","keywords":"student, undergrad, undergraduate, research assistant, ra, gra","benefits":8.00,"gets_raises":true,"is_pay":true,"overhead":"charged"},{"id":4,"name":"Equipment","keywords":"microscope, freezer, spectrometer, sequencer, centrifuge, instrument, server","benefits":0.00,"gets_raises":false,"is_pay":false,"overhead":"excluded"},{"id":5,"name":"Travel","keywords":"conference, trip, fieldwork, flight, meeting, mileage","benefits":0.00,"gets_raises":false,"is_pay":false,"overhead":"charged"},{"id":6,"name":"Supplies","keywords":"reagent, consumable, material, laptop, software, license, kit, sensor","benefits":0.00,"gets_raises":false,"is_pay":false,"overhead":"charged"},{"id":7,"name":"Tuition","keywords":"","benefits":0.00,"gets_raises":false,"is_pay":false,"overhead":"excluded"},{"id":8,"name":"Subawards","keywords":"subaward, subcontract, sub-award","benefits":0.00,"gets_raises":false,"is_pay":false,"overhead":{"capped":50000.00}},{"id":9,"name":"Other costs","keywords":"publication, consultant, fee, incentive, sequencing, computing","benefits":0.00,"gets_raises":false,"is_pay":false,"overhead":"charged"}],"raises":[{"id":1,"from":24342,"rate":3.00,"is_yearly":true}],"pay_quoted_as_of":24324,"pay_scale":[{"id":1,"role":"technician","pay":52000.00},{"id":2,"role":"postdoc","pay":62000.00}],"lines":[{"id":1,"quote":[{"text":"PI, ","role":"plain"},{"text":"2 summer months","role":"quantity"},{"text":" at ","role":"plain"},{"text":"$138,000 a year","role":"price"}],"name":"PI","category_id":1,"quantity":"1","price":138000.00,"basis":"yearly","appointment":"nine_months","effort":{"season":"summer","months":"2"},"timing":{"start":{"project_month":1},"end":"with_project"},"doubts":[],"is_confirmed":true},{"id":2,"quote":[{"text":"a postdoc at ","role":"plain"},{"text":"$62k/yr","role":"price"},{"text":", ","role":"plain"},{"text":"years 1-2","role":"timing"}],"name":"Postdoc","category_id":2,"quantity":"1","price":62000.00,"basis":"yearly","appointment":"twelve_months","timing":{"start":{"first_of":[{"term":{"years":[1,2]},"from":0,"to":12},0]},"end":{"through":{"last_of":[{"term":{"years":[1,2]},"from":0,"to":12},0]}}},"doubts":[],"is_confirmed":true},{"id":3,"quote":[{"text":"undergrad, ","role":"plain"},{"text":"400 hours","role":"quantity"},{"text":" at ","role":"plain"},{"text":"$18/hr","role":"price"},{"text":" ","role":"plain"},{"text":"in summer 2028","role":"timing"}],"name":"Undergrad","category_id":3,"quantity":"400","price":18.00,"basis":"total","appointment":"no_salary","timing":{"start":{"date":24341},"end":{"through":{"date":24343}}},"doubts":[],"is_confirmed":true},{"id":4,"quote":[{"text":"spectrometer, ","role":"plain"},{"text":"$48,000","role":"price"},{"text":", ","role":"plain"},{"text":"quote","role":"unused"},{"text":" is ","role":"plain"},{"text":"for November 2027","role":"timing"}],"name":"Spectrometer","category_id":4,"quantity":"1","price":48000.00,"basis":"total","appointment":"twelve_months","timing":{"start":{"date":24334},"end":{"after":1}},"doubts":[],"is_confirmed":true},{"id":5,"quote":[{"text":"conference trips, ","role":"plain"},{"text":"2","role":"quantity"},{"text":" at ","role":"plain"},{"text":"$2,400 each per year","role":"price"}],"name":"Conference trips","category_id":5,"quantity":"2","price":2400.00,"basis":"yearly","appointment":"twelve_months","timing":{"start":{"project_month":1},"end":"with_project"},"doubts":[],"is_confirmed":true},{"id":6,"quote":[{"text":"reagents ","role":"plain"},{"text":"$900/month","role":"price"},{"text":" ","role":"plain"},{"text":"throughout","role":"timing"}],"name":"Reagents","category_id":6,"quantity":"1","price":900.00,"basis":"monthly","appointment":"twelve_months","timing":{"start":{"project_month":1},"end":"with_project"},"doubts":[],"is_confirmed":true},{"id":7,"quote":[{"text":"subaward to Coastal State, ","role":"plain"},{"text":"$40,000 a year","role":"price"},{"text":" ","role":"plain"},{"text":"in years 2-3","role":"timing"}],"name":"Subaward to Coastal State","category_id":8,"quantity":"1","price":40000.00,"basis":"yearly","appointment":"twelve_months","timing":{"start":{"first_of":[{"term":{"years":[2,3]},"from":0,"to":12},0]},"end":{"through":{"last_of":[{"term":{"years":[2,3]},"from":0,"to":12},0]}}},"doubts":[],"is_confirmed":true},{"id":8,"quote":[{"text":"half a","role":"quantity"},{"text":" technician ","role":"plain"},{"text":"for eighteen months starting in March","role":"timing"}],"name":"Technician","category_id":2,"quantity":"0.5","price":52000.00,"basis":"yearly","appointment":"twelve_months","timing":{"start":{"date":24338},"end":{"after":18}},"doubts":["No year is given, so I took March 2028, as a fixed date.","No pay is given, so I took the usual $52,000 a year for “technician”."],"is_confirmed":false},{"id":9,"quote":[{"text":"publication fees ","role":"plain"},{"text":"$6,000","role":"price"},{"text":" ","role":"plain"},{"text":"in the final year","role":"timing"}],"name":"Publication fees","category_id":9,"quantity":"1","price":6000.00,"basis":"total","appointment":"twelve_months","timing":{"start":{"first_of":[{"term":{"last_years":1},"from":0,"to":12},0]},"end":{"through":{"last_of":[{"term":{"last_years":1},"from":0,"to":12},0]}}},"doubts":[],"is_confirmed":false}]}