{"seq":1,"type":"event","event":"stopped","body":{"reason":"breakpoint","threadId":1}}
{"seq":1,"type":"request","command":"stackTrace","arguments":{"threadId":1}}
{"seq":2,"type":"response","request_seq":1,"command":"stackTrace","success":true,"body":{"stackFrames":[{"id":1,"name":"on_hit","source":{"path":"hero.lua"},"line":42,"column":1}]}}
{"seq":2,"type":"request","command":"scopes","arguments":{"frameId":1}}
{"seq":3,"type":"response","request_seq":2,"command":"scopes","success":true,"body":{"scopes":[{"name":"Locals","variablesReference":1,"expensive":false}]}}
{"seq":3,"type":"request","command":"variables","arguments":{"variablesReference":1}}
{"seq":4,"type":"response","request_seq":3,"command":"variables","success":true,"body":{"variables":[{"name":"hero","value":"table","variablesReference":2},{"name":"route","value":"table","variablesReference":3,"namedVariables":0,"indexedVariables":200}]}}
{"seq":4,"type":"request","command":"variables","arguments":{"variablesReference":2}}
{"seq":5,"type":"response","request_seq":4,"command":"variables","success":true,"body":{"variables":[{"name":"hp","value":"10","variablesReference":0},{"name":"shield","value":"2","variablesReference":0},{"name":"target","value":"table","variablesReference":2},{"name":"bag","value":"table","variablesReference":4}]}}
{"seq":5,"type":"request","command":"variables","arguments":{"variablesReference":3,"filter":"indexed","start":0,"count":2}}
{"seq":6,"type":"response","request_seq":5,"command":"variables","success":true,"body":{"variables":[{"name":"[1]","value":"\"gate\"","variablesReference":0},{"name":"[2]","value":"\"well\"","variablesReference":0}]}}
{"seq":6,"type":"request","command":"variables","arguments":{"variablesReference":3,"filter":"indexed","start":1,"count":2}}
{"seq":7,"type":"response","request_seq":6,"command":"variables","success":true,"body":{"variables":[{"name":"[2]","value":"\"well\"","variablesReference":0},{"name":"[3]","value":"\"mill\"","variablesReference":0}]}}
{"seq":7,"type":"request","command":"variables","arguments":{"variablesReference":4}}
{"seq":8,"type":"request","command":"next","arguments":{"threadId":1}}
{"seq":8,"type":"response","request_seq":8,"command":"next","success":true,"body":{}}
{"seq":9,"type":"event","event":"stopped","body":{"reason":"step","threadId":1}}
{"seq":9,"type":"request","command":"stackTrace","arguments":{"threadId":1}}
{"seq":10,"type":"response","request_seq":9,"command":"stackTrace","success":true,"body":{"stackFrames":[{"id":1,"name":"on_hit","source":{"path":"hero.lua"},"line":43,"column":1}]}}
{"seq":10,"type":"request","command":"scopes","arguments":{"frameId":1}}
{"seq":11,"type":"response","request_seq":10,"command":"scopes","success":true,"body":{"scopes":[{"name":"Locals","variablesReference":1,"expensive":false}]}}
{"seq":11,"type":"request","command":"variables","arguments":{"variablesReference":1}}
{"seq":12,"type":"response","request_seq":11,"command":"variables","success":true,"body":{"variables":[{"name":"hero","value":"table","variablesReference":4},{"name":"route","value":"table","variablesReference":2,"namedVariables":0,"indexedVariables":200},{"name":"damage","value":"3","variablesReference":0}]}}
{"seq":13,"type":"response","request_seq":7,"command":"variables","success":true,"body":{"variables":[{"name":"gold","value":"50","variablesReference":0}]}}
{"seq":12,"type":"request","command":"variables","arguments":{"variablesReference":4}}
{"seq":14,"type":"response","request_seq":12,"command":"variables","success":true,"body":{"variables":[{"name":"hp","value":"7","variablesReference":0},{"name":"target","value":"table","variablesReference":4},{"name":"bag","value":"table","variablesReference":3}]}}
{"seq":13,"type":"request","command":"variables","arguments":{"variablesReference":2,"filter":"indexed","start":0,"count":2}}
{"seq":15,"type":"response","request_seq":13,"command":"variables","success":true,"body":{"variables":[{"name":"[1]","value":"\"gate\"","variablesReference":0},{"name":"[2]","value":"\"well\"","variablesReference":0}]}}
