{"id":"89e25e21-641e-4e45-b42c-9748ce3539f2","place":"/paintings/PAINTING_ID/spots/1#measurement","path":"/paintings/PAINTING_ID/spots/1","key":"1[[[\"instrument\"],\"{\\\"kind\\\":\\\"parsed\\\",\\\"isOptional\\\":false,\\\"names\\\":[],\\\"parts\\\":[],\\\"rowKey\\\":null,\\\"hasPassword\\\":false}\",[0,\"\",\"\",null,false,[]],[0,\"xrf\",\"xrf\",null,false,[]]]]","presets":[[["instrument"],"{\"kind\":\"parsed\",\"isOptional\":false,\"names\":[],\"parts\":[],\"rowKey\":null,\"hasPassword\":false}",[0,"","",null,false,[]],[0,"xrf","xrf",null,false,[]]]],"changes":[[["instrument"],"{\"kind\":\"parsed\",\"isOptional\":false,\"names\":[],\"parts\":[],\"rowKey\":null,\"hasPassword\":false}",[0,"xrf","xrf",null,false,[]],[0,"pixe","pixe",null,false,[]]],[["brush"],"{\"kind\":\"parsed\",\"isOptional\":false,\"names\":[],\"parts\":[],\"rowKey\":null,\"hasPassword\":false}",[0,"found","found",null,false,[]],[0,"absent","absent",null,false,[]]],[["marks","by_hand"],"{\"kind\":\"list\",\"isOptional\":false,\"names\":[],\"parts\":[{\"kind\":\"record\",\"isOptional\":false,\"names\":[\"element\",\"outcome\"],\"parts\":[{\"kind\":\"parsed\",\"isOptional\":false,\"names\":[],\"parts\":[],\"rowKey\":null,\"hasPassword\":false},{\"kind\":\"parsed\",\"isOptional\":false,\"names\":[],\"parts\":[],\"rowKey\":null,\"hasPassword\":false}],\"rowKey\":null,\"hasPassword\":false}],\"rowKey\":null,\"hasPassword\":false}",[0,"","",null,false,[]],[0,"","",null,false,[[0,"","",null,false,[[0,"calcium","calcium",null,false,[]],[0,"found","found",null,false,[]]]],[0,"","",null,false,[[0,"sulfur","sulfur",null,false,[]],[0,"absent","absent",null,false,[]]]]]]],[["note"],"{\"kind\":\"text\",\"isOptional\":false,\"names\":[],\"parts\":[],\"rowKey\":null,\"hasPassword\":false}",[0,"","",null,false,[]],[0,"Section 4","Section 4",null,false,[]]],[["target"],"{\"kind\":\"record\",\"isOptional\":true,\"names\":[\"details\",\"revision\",\"layer\"],\"parts\":[{\"kind\":\"record\",\"isOptional\":false,\"names\":[\"description\",\"across\",\"down\"],\"parts\":[{\"kind\":\"text\",\"isOptional\":false,\"names\":[],\"parts\":[],\"rowKey\":null,\"hasPassword\":false},{\"kind\":\"number\",\"isOptional\":false,\"names\":[],\"parts\":[],\"rowKey\":null,\"hasPassword\":false},{\"kind\":\"number\",\"isOptional\":false,\"names\":[],\"parts\":[],\"rowKey\":null,\"hasPassword\":false}],\"rowKey\":null,\"hasPassword\":false},{\"kind\":\"number\",\"isOptional\":false,\"names\":[],\"parts\":[],\"rowKey\":null,\"hasPassword\":false},{\"kind\":\"record\",\"isOptional\":true,\"names\":[\"number\",\"name\",\"revision\",\"may_change\"],\"parts\":[{\"kind\":\"number\",\"isOptional\":false,\"names\":[],\"parts\":[],\"rowKey\":null,\"hasPassword\":false},{\"kind\":\"text\",\"isOptional\":false,\"names\":[],\"parts\":[],\"rowKey\":null,\"hasPassword\":false},{\"kind\":\"number\",\"isOptional\":false,\"names\":[],\"parts\":[],\"rowKey\":null,\"hasPassword\":false},{\"kind\":\"flag\",\"isOptional\":false,\"names\":[],\"parts\":[],\"rowKey\":null,\"hasPassword\":false}],\"rowKey\":null,\"hasPassword\":false}],\"rowKey\":null,\"hasPassword\":false}",[5,"","",null,false,[[0,"","",null,false,[[0,"","",null,false,[]],[0,"","",null,false,[]],[0,"","",null,false,[]]]],[0,"","",null,false,[]],[5,"","",null,false,[[0,"","",null,false,[]],[0,"","",null,false,[]],[0,"","",null,false,[]],[0,"false","false",null,false,[]]],[[0,"","",null,false,[]],[0,"","",null,false,[]],[0,"","",null,false,[]],[0,"false","false",null,false,[]]]]],[[0,"","",null,false,[[0,"","",null,false,[]],[0,"","",null,false,[]],[0,"","",null,false,[]]]],[0,"","",null,false,[]],[5,"","",null,false,[[0,"","",null,false,[]],[0,"","",null,false,[]],[0,"","",null,false,[]],[0,"false","false",null,false,[]]],[[0,"","",null,false,[]],[0,"","",null,false,[]],[0,"","",null,false,[]],[0,"false","false",null,false,[]]]]]],[1,"","",null,false,[[0,"","",null,false,[[0,"Sky","Sky",null,false,[]],[0,"500","500",null,false,[]],[0,"500","500",null,false,[]]]],[0,"0","0",null,false,[]],[1,"","",null,false,[[0,"2","2",null,false,[]],[0,"Ground","Ground",null,false,[]],[0,"0","0",null,false,[]],[0,"true","true",null,false,[]]]]]]]],"fields":{"note":[{"label":"Note","text":"Section 4"}]},"changedAt":1799498565386}
