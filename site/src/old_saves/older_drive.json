{"phase":{"asking":{"question":{"after_stage":[{"dbm":-89},10]},"skill":"signs","scene":153,"reason":"practice"}},"stops":[{"card":{"question":{"gap_as_ratio":[{"dbm":-80},{"dbm":-96}]},"skill":"mixing","scene":0,"reason":"main_road"},"attempt":{"said":[{"top":-40000000000,"bottom":1000000000},"times"]}},{"card":{"question":{"gap":[{"dbm":-85},{"dbm":-95}]},"skill":"signs","scene":17,"reason":"practice"},"attempt":{"hopped":["down_ten"]}}],"detour":{"skill":"signs","left":1},"missed":{"question":{"gap_as_ratio":[{"dbm":-80},{"dbm":-96}]},"skill":"mixing","scene":0,"reason":"main_road"},"coverage":{"earned":[["signs",1]]}}
