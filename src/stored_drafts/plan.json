{"id":"earlier","place":"/rallies/RALLY/stages/1/drive#plan","path":"/rallies/RALLY/drive","key":"RALLY[]","presets":[],"changes":[[["speeds"],"{\"kind\":\"list\",\"isOptional\":false,\"names\":[],\"parts\":[{\"kind\":\"number\",\"isOptional\":true,\"names\":[],\"parts\":[],\"rowKey\":null,\"hasPassword\":false}],\"rowKey\":null,\"hasPassword\":false}",[0,"","",null,false,[[5,"","",null,false,[]]]],[0,"","",null,false,[[1,"100","100",null,false,[]]]]]],"fields":{"speeds.0":[{"label":"Speed for 0–100 m","text":"100"}]},"changedAt":1803891600493}
