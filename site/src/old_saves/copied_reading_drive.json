{"phase":{"reviewing":{"card":{"question":{"margin":[{"path":{"parts":[{"device":["antenna",4]},{"cable":{"meters":12,"tenths":5}},{"device":["splitter",-3]}]},"outside":{"dbm":-91}},{"dbm":-95}]},"skill":"pass_or_fail","scene":0,"reason":"main_road"},"attempt":{"said":[{"top":-96000000000,"bottom":1000000000},"db"]}}},"stops":[{"card":{"question":{"margin":[{"path":{"parts":[{"device":["antenna",4]},{"cable":{"meters":12,"tenths":5}},{"device":["splitter",-3]}]},"outside":{"dbm":-91}},{"dbm":-95}]},"skill":"pass_or_fail","scene":0,"reason":"main_road"},"attempt":{"said":[{"top":-96000000000,"bottom":1000000000},"db"]}}],"detour":{"skill":"pass_or_fail","left":2,"is_owed":true},"waiting":[],"missed":{"question":{"margin":[{"path":{"parts":[{"device":["antenna",4]},{"cable":{"meters":12,"tenths":5}},{"device":["splitter",-3]}]},"outside":{"dbm":-91}},{"dbm":-95}]},"skill":"pass_or_fail","scene":0,"reason":"main_road"},"coverage":{"earned":[["threes",2],["levels",2],["along_path",2],["pass_or_fail",1]]},"is_helped":false}
