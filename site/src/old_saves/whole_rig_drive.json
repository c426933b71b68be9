{"phase":{"asking":{"question":{"back":{"path":{"parts":[{"device":["antenna",4]},{"cable":{"meters":12,"tenths":5}},{"device":["splitter",-3]}]},"outside":{"dbm":-91}}},"skill":"working_back","scene":0,"reason":"practice"}},"stops":[{"card":{"question":{"margin":[{"path":{"parts":[{"device":["antenna",4]},{"cable":{"meters":12,"tenths":5}},{"device":["splitter",-3]}]},"outside":{"dbm":-91}},{"dbm":-95}]},"skill":"pass_or_fail","scene":0,"reason":"main_road"},"attempt":{"said":[{"top":4000000000,"bottom":1000000000},"db"]}},{"card":{"question":{"along":{"path":{"parts":[{"device":["antenna",4]},{"cable":{"meters":12,"tenths":5}},{"device":["splitter",-3]}]},"outside":{"dbm":-80}}},"skill":"along_path","scene":0,"reason":"main_road"},"attempt":{"said":[{"top":-82000000000,"bottom":1000000000},"dbm"]}}],"detour":{"skill":"working_back","left":3,"is_owed":false},"waiting":["along_path"],"missed":{"question":{"along":{"path":{"parts":[{"device":["antenna",4]},{"cable":{"meters":12,"tenths":5}},{"device":["splitter",-3]}]},"outside":{"dbm":-80}}},"skill":"along_path","scene":0,"reason":"main_road"},"coverage":{"earned":[["pass_or_fail",1],["along_path",0]]},"is_helped":false}
