{"phase":{"asking":{"question":{"together":[{"dbm":-108},"two"]},"skill":"powers","scene":219,"reason":"main_road"}},"stops":[{"card":{"question":{"to_decibels":11},"skill":"hopping_back","scene":25,"reason":"main_road"},"attempt":{"said":[{"top":11,"bottom":1},"db"]}},{"card":{"question":{"gap_as_ratio":[{"dbm":-103},{"dbm":-87}]},"skill":"mixing","scene":111,"reason":"main_road"},"attempt":{"said":[{"top":40,"bottom":1},"times"]}}],"waiting":[],"coverage":{"earned":[["mixing",5],["tens",5],["levels",5],["adding",5],["threes",5],["hopping_back",5],["signs",5],["powers",5]]},"is_helped":false}
