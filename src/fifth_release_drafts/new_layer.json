{"id":"4dae90f0-819a-4ae6-9a52-a7e1a2f3b673","place":"/paintings/PAINTING_ID/spots/1#new layer","path":"/paintings/PAINTING_ID/spots/1","key":"1[]","presets":[],"changes":[[["name"],"{\"kind\":\"text\",\"isOptional\":false,\"names\":[],\"parts\":[],\"rowKey\":null,\"hasPassword\":false}",[0,"","",null,false,[]],[0,"Glaze","Glaze",null,false,[]]],[["under"],"{\"kind\":\"number\",\"isOptional\":true,\"names\":[],\"parts\":[],\"rowKey\":null,\"hasPassword\":false}",[5,"","",null,false,[]],[1,"1","1",null,false,[]]],[["is_placed"],"{\"kind\":\"flag\",\"isOptional\":false,\"names\":[],\"parts\":[],\"rowKey\":null,\"hasPassword\":false}",[0,"false","false",null,false,[]],[0,"true","true",null,false,[]]]],"fields":{"name":[{"label":"Name","text":"Glaze"}]},"changedAt":1799498560135}
