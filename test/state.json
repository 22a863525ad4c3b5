{"bins":{"corn":{"a":{"kg":10000.000,"analysis":{"revision":1,"percent":{"protein":9.000000,"moisture":13.000000}}},"b":{"kg":30000.000,"analysis":{"revision":1,"percent":{"protein":6.600000,"moisture":14.200000}}}},"soy":{"a":{"kg":8000.000,"analysis":{"revision":1,"percent":{"protein":48.000000,"moisture":11.000000}}}},"canola":{"a":{"kg":6000.000,"analysis":{"revision":1,"percent":{"protein":36.000000,"moisture":10.000000}}}},"limestone":{"a":{"kg":2000.000,"analysis":{"revision":1,"percent":{"protein":0.000000,"moisture":1.000000}}}},"salt":{"a":{"kg":500.000,"analysis":{"revision":1,"percent":{"protein":0.000000,"moisture":1.000000}}}}},"recipes":{"minerals":{"written":{"limestone":80.000,"salt":20.000},"current":{"limestone":80.000,"salt":20.000}},"concentrate":{"written":{"soy":300.000,"canola":150.000,"minerals":50.000},"current":{"soy":300.000,"canola":150.000,"minerals":50.000}},"grower":{"written":{"corn":700.000,"concentrate":300.000},"current":{"corn":680.000,"concentrate":320.000}},"finisher":{"written":{"corn":1600.000,"soy":350.000,"canola":0.000,"minerals":50.000},"current":{"corn":1600.000,"soy":350.000,"canola":0.000,"minerals":50.000}}},"planned":{"b2":{"recipe":"grower","at":"2027-01-08T10:00:00.000Z"}},"mixing":{"b1":{"feed":{"recipe":"grower","batch_kg":1000.000,"weights":[{"ingredient":"corn","kg":700.000},{"ingredient":"concentrate","kg":300.000}]},"mixes":[{"recipe":"minerals","batch_kg":100.000,"weights":[{"ingredient":"limestone","kg":80.000},{"ingredient":"salt","kg":20.000}]},{"recipe":"concentrate","batch_kg":500.000,"weights":[{"ingredient":"soy","kg":300.000},{"ingredient":"canola","kg":150.000},{"ingredient":"minerals","kg":50.000}]}]}}}
