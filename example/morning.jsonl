{"type":"stock","bin":"corn","lot":"a","kg":10000}
{"type":"analysis","bin":"corn","lot":"a","percent":{"protein":9,"moisture":13}}
{"type":"stock","bin":"soy","lot":"a","kg":8000}
{"type":"analysis","bin":"soy","lot":"a","percent":{"protein":48,"moisture":11}}
{"type":"stock","bin":"canola","lot":"a","kg":6000}
{"type":"analysis","bin":"canola","lot":"a","percent":{"protein":36,"moisture":10}}
{"type":"stock","bin":"limestone","lot":"a","kg":2000}
{"type":"analysis","bin":"limestone","lot":"a","percent":{"protein":0,"moisture":1}}
{"type":"stock","bin":"salt","lot":"a","kg":500}
{"type":"analysis","bin":"salt","lot":"a","percent":{"protein":0,"moisture":1}}
{"type":"schedule","batch":"b1","recipe":"grower","at":"2027-01-08T08:00:00Z"}
{"type":"schedule","batch":"b2","recipe":"grower","at":"2027-01-08T10:00:00Z"}
{"type":"start","batch":"b1"}
