palletizer log 1
bc9c266d {"at":"2027-01-06T14:49:55.218081Z","entries":[{"opened":{"pick_size":2,"bays":2,"load_size":4}}]}
2455c6e9 {"at":"2027-01-06T14:49:55.218685Z","entries":[{"halted":"conveyor"}]}
c8e77352 {"at":"2027-01-06T14:49:55.318618Z","entries":[{"halted":"robot"}]}
ec9a2b66 {"at":"2027-01-06T14:49:55.418821Z","entries":[{"halted":"wrapper"}]}
78c5670d {"at":"2027-01-06T14:49:55.519072Z","entries":["restarted"]}
74f34d3b {"at":"2027-01-06T14:49:55.619275Z","entries":[{"arrived":1},{"sent":{"number":1,"job":{"deliver":1}}}]}
ec995755 {"at":"2027-01-06T14:49:55.719552Z","entries":[{"done":1},{"sent":{"number":2,"job":{"stack":[1,1]}}}]}
d09fba9b {"at":"2027-01-06T14:49:55.819780Z","entries":[{"done":2}]}
3191872f {"at":"2027-01-06T14:49:55.920044Z","entries":[{"arrived":2},{"sent":{"number":3,"job":{"deliver":2}}}]}
c46a69c9 {"at":"2027-01-06T14:49:56.020610Z","entries":[{"done":3},{"sent":{"number":4,"job":{"stack":[2,1]}}}]}
f16c6034 {"at":"2027-01-06T14:49:56.120704Z","entries":[{"done":4}]}
adea3b5e {"at":"2027-01-06T14:49:56.220898Z","entries":[{"arrived":3},{"sent":{"number":5,"job":{"deliver":3}}}]}
bd216ef5 {"at":"2027-01-06T14:49:56.321099Z","entries":[{"done":5},{"sent":{"number":6,"job":{"stack":[3,1]}}}]}
b03b36e6 {"at":"2027-01-06T14:49:56.421304Z","entries":[{"done":6}]}
57b0e05c {"at":"2027-01-06T14:49:56.521527Z","entries":[{"arrived":4},{"sent":{"number":7,"job":{"deliver":4}}}]}
c6cf1910 {"at":"2027-01-06T14:49:56.621814Z","entries":[{"done":7},{"sent":{"number":8,"job":{"stack":[4,1]}}}]}
afc545b1 {"at":"2027-01-06T14:49:56.722071Z","entries":[{"done":8},{"sent":{"number":9,"job":{"wrap":1}}}]}
563cc2e3 {"at":"2027-01-06T14:49:56.822345Z","entries":[{"done":9}]}
f67e3efc {"at":"2027-01-06T14:49:56.922645Z","entries":[{"arrived":5},{"sent":{"number":10,"job":{"deliver":5}}}]}
947bd958 {"at":"2027-01-06T14:49:57.022885Z","entries":[{"done":10},{"sent":{"number":11,"job":{"stack":[5,1]}}}]}
c79a0aea {"at":"2027-01-06T14:49:57.123099Z","entries":[{"done":11}]}
af8e6032 {"at":"2027-01-06T14:49:57.223261Z","entries":[{"arrived":6},{"sent":{"number":12,"job":{"deliver":6}}}]}
e909e02b {"at":"2027-01-06T14:49:57.323530Z","entries":[{"done":12},{"sent":{"number":13,"job":{"stack":[6,1]}}}]}
573b9c5f {"at":"2027-01-06T14:49:57.423788Z","entries":[{"done":13}]}
9f589513 {"at":"2027-01-06T14:49:57.524122Z","entries":[{"stopped":"shutdown"}]}
381bfd52 {"at":"2027-01-06T14:49:57.624204Z","entries":[{"halted":"conveyor"}]}
6473370b {"at":"2027-01-06T14:49:57.724477Z","entries":[{"halted":"robot"}]}
e62ccd07 {"at":"2027-01-06T14:49:57.824729Z","entries":[{"halted":"wrapper"}]}
