palletizer log 1
3231696f {"at":"2027-01-06T11:43:54.377907Z","entries":[{"opened":{"pick_size":1,"bays":2,"load_size":4}}]}
7c3b05b9 {"at":"2027-01-06T11:43:54.528871Z","entries":[{"halted":"conveyor"},{"halted":"robot"},{"halted":"wrapper"}]}
07a3ea9b {"at":"2027-01-06T11:43:54.679289Z","entries":["restarted"]}
74da82e8 {"at":"2027-01-06T11:43:54.829709Z","entries":[{"arrived":1},{"sent":{"number":1,"job":{"deliver":1}}}]}
09f139d8 {"at":"2027-01-06T11:43:54.980422Z","entries":[{"done":1},{"sent":{"number":2,"job":{"stack":[1,1]}}}]}
9ca60231 {"at":"2027-01-06T11:43:55.130972Z","entries":[{"stopped":"emergency"}]}
3aafc00b {"at":"2027-01-06T11:43:55.281389Z","entries":[{"halted":"conveyor"},{"halted":"robot"},{"halted":"wrapper"}]}
5ca736e3 {"at":"2027-01-06T11:43:55.431864Z","entries":[{"located":[1,{"bay":1},"operator"]}]}
dbba30aa {"at":"2027-01-06T11:43:55.582160Z","entries":["restarted"]}
6e09b04b {"at":"2027-01-06T11:43:55.733109Z","entries":[{"skipped":2}]}
64a3a1c5 {"at":"2027-01-06T11:43:55.883223Z","entries":[{"arrived":2},{"sent":{"number":3,"job":{"deliver":2}}}]}
a7e19edf {"at":"2027-01-06T11:43:56.033630Z","entries":[{"done":3},{"sent":{"number":4,"job":{"stack":[2,1]}}}]}
5df65150 {"at":"2027-01-06T11:43:56.184183Z","entries":[{"done":4}]}
5c7b821e {"at":"2027-01-06T11:43:56.334691Z","entries":[{"stopped":"shutdown"}]}
ffafd0dd {"at":"2027-01-06T11:43:56.485124Z","entries":[{"halted":"conveyor"},{"halted":"robot"},{"halted":"wrapper"}]}
