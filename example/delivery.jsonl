{"type":"stock","bin":"corn","lot":"b","kg":30000}
{"type":"analysis","bin":"corn","lot":"b","percent":{"protein":6.6,"moisture":14.2}}
{"type":"start","batch":"b2"}
