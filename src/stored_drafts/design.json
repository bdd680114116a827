{"id":"earlier","place":"/rallies/RALLY/build#design","path":"/rallies/RALLY/build","key":"RALLY[]","presets":[],"changes":[[["stages","[\"./src/roads.StageDesign\",\"1\"]","road","pieces","[\"./share/road.Piece\",\"1\"]","safe_speed"],"{\"kind\":\"number\",\"isOptional\":false,\"names\":[],\"parts\":[],\"rowKey\":null,\"hasPassword\":false}",[0,"160","160",null,false,[]],[0,"55","55",null,false,[]],[5,[0,1,2],1098142716]]],"fields":{"stages.0.surface":[],"stages.0.word_limit":[],"stages.0.road.pieces.0.kind":[],"stages.0.road.pieces.0.length":[],"stages.0.road.pieces.0.safe_speed":[{"label":"Safe speed of piece 1","text":"55"}]},"changedAt":1803891602564}
