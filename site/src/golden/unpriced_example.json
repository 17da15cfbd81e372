{"sites":{"nebraska":{"name":"Nebraska","pue":1.12,"now":{"year":2027,"mix":{"coal":44,"gas":5,"biomass":0,"solar":0,"geothermal":0,"hydro":3,"nuclear":17,"wind":31}},"later":{"year":2035,"mix":{"coal":20,"gas":10,"biomass":0,"solar":9,"geothermal":0,"hydro":0,"nuclear":15,"wind":46}}},"singapore":{"name":"Singapore","pue":1.30,"now":{"year":2027,"mix":{"coal":1,"gas":93,"biomass":2,"solar":4,"geothermal":0,"hydro":0,"nuclear":0,"wind":0}},"later":{"year":2035,"mix":{"coal":0,"gas":65,"biomass":3,"solar":20,"geothermal":0,"hydro":12,"nuclear":0,"wind":0}}},"ireland":{"name":"Ireland","pue":1.18,"now":{"year":2027,"mix":{"coal":0,"gas":48,"biomass":4,"solar":5,"geothermal":0,"hydro":3,"nuclear":0,"wind":40}},"later":{"year":2035,"mix":{"coal":0,"gas":15,"biomass":3,"solar":12,"geothermal":0,"hydro":2,"nuclear":0,"wind":68}}},"sweden":{"name":"North Sweden","pue":1.08,"now":{"year":2027,"mix":{"coal":0,"gas":0,"biomass":2,"solar":0,"geothermal":0,"hydro":72,"nuclear":0,"wind":26}},"later":{"year":2035,"mix":{"coal":0,"gas":0,"biomass":1,"solar":0,"geothermal":0,"hydro":59,"nuclear":0,"wind":40}}}},"models":{"heron":{"name":"Heron 1S","machine":{"capacity":420,"idle_watts":110,"full_watts":430},"manufacturing_kg":1350,"life_years":5},"condor":{"name":"Condor 2S","machine":{"capacity":1000,"idle_watts":240,"full_watts":980},"manufacturing_kg":3900,"life_years":6},"wren":{"name":"Wren refurbished","machine":{"capacity":220,"idle_watts":95,"full_watts":340},"manufacturing_kg":260,"life_years":3}},"groups":{"feed":{"name":"News feed 2018","site_id":"nebraska","count":3000,"machine":{"capacity":100,"idle_watts":85,"full_watts":260},"peak_work":240000,"average_work":135000,"sunk_kg":1100},"video":{"name":"Video encoding 2021","site_id":"singapore","count":1200,"machine":{"capacity":240,"idle_watts":110,"full_watts":400},"peak_work":230000,"average_work":150000,"sunk_kg":1250},"photos":{"name":"Photo cache 2020","site_id":"ireland","count":2400,"machine":{"capacity":170,"idle_watts":100,"full_watts":320},"peak_work":320000,"average_work":180000,"sunk_kg":1400},"messaging":{"name":"Messaging 2018","site_id":"sweden","count":3000,"machine":{"capacity":100,"idle_watts":85,"full_watts":260},"peak_work":240000,"average_work":135000,"sunk_kg":1100},"search":{"name":"Search index 2019","site_id":"singapore","count":900,"machine":{"capacity":130,"idle_watts":105,"full_watts":320},"peak_work":90000,"average_work":52000,"sunk_kg":1200},"ads":{"name":"Ad ranking 2025","site_id":"nebraska","count":700,"machine":{"capacity":460,"idle_watts":100,"full_watts":440},"peak_work":255000,"average_work":160000,"sunk_kg":1500}},"order":{"feed":{"model_id":"condor","start":"2027-04-01"},"video":{"model_id":"heron","start":"2027-04-01"},"photos":{"model_id":"heron","start":"2027-07-01"},"messaging":{"model_id":"heron","start":"2027-10-01"}},"headroom":25}
