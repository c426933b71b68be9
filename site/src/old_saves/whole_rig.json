{"path":{"parts":[{"device":["antenna",4]},{"cable":{"meters":12,"tenths":5}},{"device":["splitter",-3]}]},"mark":{"dbm":-95},"is_drilled":true}
