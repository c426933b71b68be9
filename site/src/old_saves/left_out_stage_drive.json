{"phase":{"reviewing":{"card":{"question":{"after_two_stages":[{"dbm":-80},10,-3]},"skill":"signs","scene":0,"reason":"main_road"},"attempt":{"said":[{"top":-70000000000,"bottom":1000000000},"dbm"]}}},"stops":[{"card":{"question":{"after_two_stages":[{"dbm":-80},10,-3]},"skill":"signs","scene":0,"reason":"main_road"},"attempt":{"said":[{"top":-70000000000,"bottom":1000000000},"dbm"]}}],"detour":{"skill":"threes","left":2,"is_owed":true},"waiting":[],"missed":{"question":{"after_two_stages":[{"dbm":-80},10,-3]},"skill":"signs","scene":0,"reason":"main_road"},"coverage":{"earned":[["threes",1],["levels",2],["along_path",2],["pass_or_fail",2]]},"is_helped":false}
