{"title":"","project":{"start":24332,"months":30},"planned_start":24332,"fiscal_year_start":7,"overhead_rate":54.50,"categories":[{"id":1,"name":"Senior personnel","keywords":"pi, co-pi, investigator, professor, faculty, summer salary","benefits":28.00,"gets_raises":true,"overhead":"charged"},{"id":2,"name":"Staff and postdocs","keywords":"technician, tech, postdoc, coordinator, analyst, programmer, nurse, manager, staff","benefits":32.00,"gets_raises":true,"overhead":"charged"},{"id":3,"name":"Students","keywords":"student, undergrad, undergraduate, research assistant, ra, gra","benefits":8.00,"gets_raises":true,"overhead":"charged"},{"id":4,"name":"Equipment","keywords":"microscope, freezer, spectrometer, sequencer, centrifuge, instrument, server","benefits":0.00,"gets_raises":false,"overhead":"excluded"},{"id":5,"name":"Travel","keywords":"conference, trip, fieldwork, flight, meeting, mileage","benefits":0.00,"gets_raises":false,"overhead":"charged"},{"id":6,"name":"Supplies","keywords":"reagent, consumable, material, laptop, software, license, kit, sensor","benefits":0.00,"gets_raises":false,"overhead":"charged"},{"id":7,"name":"Tuition","keywords":"","benefits":0.00,"gets_raises":false,"overhead":"excluded"},{"id":8,"name":"Subawards","keywords":"subaward, subcontract, sub-award","benefits":0.00,"gets_raises":false,"overhead":{"capped":50000.00}},{"id":9,"name":"Other costs","keywords":"publication, consultant, fee, incentive, sequencing, computing","benefits":0.00,"gets_raises":false,"overhead":"charged"}],"raises":[{"id":1,"from":24318,"rate":3.00,"is_yearly":true}],"pay_scale":[{"id":1,"role":"technician","pay":52000.00},{"id":2,"role":"postdoc","pay":62000.00}],"lines":[{"id":1,"quote":[{"text":"Postdoc ","role":"plain"},{"text":"$60,000 a year","role":"price"},{"text":" ","role":"plain"},{"text":"in year 1","role":"timing"}],"name":"Postdoc","category_id":2,"quantity":"1","price":60000.00,"basis":"yearly","timing":{"start":{"project_month":1},"end":{"through":{"project_month":12}}},"doubts":[],"is_confirmed":true},{"id":2,"quote":[{"text":"freezer ","role":"plain"},{"text":"$20,000","role":"price"},{"text":" ","role":"plain"},{"text":"in year 3","role":"timing"}],"name":"Freezer","category_id":4,"quantity":"1","price":20000.00,"basis":"total","timing":{"start":{"project_month":25},"end":{"through":{"project_month":36}}},"doubts":[],"is_confirmed":true},{"id":3,"quote":[{"text":"publication fees ","role":"plain"},{"text":"$6,000","role":"price"},{"text":" ","role":"plain"},{"text":"in the final year","role":"timing"}],"name":"Publication fees","category_id":9,"quantity":"1","price":6000.00,"basis":"total","timing":{"start":{"project_month":19},"end":{"through":{"project_month":30}}},"doubts":[],"is_confirmed":true},{"id":4,"quote":[{"text":"Travel ","role":"plain"},{"text":"$4,000","role":"price"},{"text":" ","role":"plain"},{"text":"in FY29","role":"timing"}],"name":"Travel","category_id":5,"quantity":"1","price":4000.00,"basis":"total","timing":{"start":{"date":24342},"end":{"through":{"date":24353}}},"doubts":[],"is_confirmed":true},{"id":5,"quote":[{"text":"Subaward to Yale ","role":"plain"},{"text":"$100,000","role":"price"},{"text":" ","role":"plain"},{"text":"in year 1","role":"timing"}],"name":"Subaward to Yale","category_id":8,"quantity":"1","price":100000.00,"basis":"total","timing":{"start":{"project_month":1},"end":{"through":{"project_month":12}}},"doubts":[],"is_confirmed":true},{"id":6,"quote":[{"text":"Yale subaward ","role":"plain"},{"text":"$100,000","role":"price"},{"text":" ","role":"plain"},{"text":"in year 2","role":"timing"}],"name":"Yale subaward","category_id":8,"quantity":"1","price":100000.00,"basis":"total","timing":{"start":{"project_month":13},"end":{"through":{"project_month":24}}},"doubts":[],"is_confirmed":true},{"id":7,"quote":[{"text":"laptop ","role":"plain"},{"text":"$2,000","role":"price"},{"text":" ","role":"plain"},{"text":"in year 2","role":"timing"}],"name":"Laptop","category_id":6,"quantity":"1","price":2000.00,"basis":"total","timing":{"start":{"project_month":13},"end":{"through":{"project_month":24}}},"doubts":[],"is_confirmed":false},{"id":8,"quote":[{"text":"reagents ","role":"plain"},{"text":"$900","role":"price"},{"text":" ","role":"plain"},{"text":"in the last six months","role":"timing"}],"name":"Reagents","category_id":6,"quantity":"1","price":900.00,"basis":"total","timing":{"start":{"project_month":25},"end":{"through":{"project_month":30}}},"doubts":[],"is_confirmed":false},{"id":9,"quote":[{"text":"fieldwork ","role":"plain"},{"text":"$3,000","role":"price"},{"text":" ","role":"plain"},{"text":"in FY29","role":"timing"}],"name":"Fieldwork","category_id":5,"quantity":"1","price":3000.00,"basis":"total","timing":{"start":{"date":24342},"end":{"through":{"date":24353}}},"doubts":[],"is_confirmed":false},{"id":10,"quote":[{"text":"centrifuge ","role":"plain"},{"text":"$8,000","role":"price"},{"text":" ","role":"plain"},{"text":"in year 3","role":"timing"}],"name":"Centrifuge","category_id":4,"quantity":"1","price":8000.00,"basis":"total","timing":{"start":{"project_month":25},"end":{"through":{"project_month":36}}},"doubts":[],"is_confirmed":false}]}