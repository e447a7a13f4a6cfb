palletizer log 1
f59fd202 {"at":"2027-01-07T04:23:50.691117Z","entries":[{"opened":{"pick_size":2,"bays":2,"load_size":4}}]}
03c7549e {"at":"2027-01-07T04:23:50.791683Z","entries":[{"halted":"conveyor"}]}
ca45d8f3 {"at":"2027-01-07T04:23:50.891919Z","entries":[{"halted":"robot"}]}
228d4c56 {"at":"2027-01-07T04:23:50.992211Z","entries":[{"halted":"wrapper"}]}
d40db10c {"at":"2027-01-07T04:23:51.092492Z","entries":["restarted"]}
93cdff0b {"at":"2027-01-07T04:23:51.192682Z","entries":[{"arrived":1},{"sent":{"number":1,"job":{"deliver":1}}}]}
7e5756c3 {"at":"2027-01-07T04:23:51.292931Z","entries":[{"done":1},{"sent":{"number":2,"job":{"stack":[1,1]}}}]}
3862f0df {"at":"2027-01-07T04:23:51.393231Z","entries":[{"done":2}]}
baea5845 {"at":"2027-01-07T04:23:51.493547Z","entries":[{"arrived":2},{"sent":{"number":3,"job":{"deliver":2}}}]}
62d79b03 {"at":"2027-01-07T04:23:51.593858Z","entries":[{"done":3},{"sent":{"number":4,"job":{"stack":[2,1]}}}]}
e83beac1 {"at":"2027-01-07T04:23:51.694145Z","entries":[{"done":4}]}
f8b343f6 {"at":"2027-01-07T04:23:51.794458Z","entries":[{"arrived":3},{"sent":{"number":5,"job":{"deliver":3}}}]}
1dd5f37b {"at":"2027-01-07T04:23:51.894694Z","entries":[{"done":5},{"sent":{"number":6,"job":{"stack":[3,1]}}}]}
01fb7d6f {"at":"2027-01-07T04:23:51.994993Z","entries":[{"done":6}]}
ec1c8d39 {"at":"2027-01-07T04:23:52.095255Z","entries":[{"arrived":4},{"sent":{"number":7,"job":{"deliver":4}}}]}
67b53437 {"at":"2027-01-07T04:23:52.195517Z","entries":[{"done":7},{"sent":{"number":8,"job":{"stack":[4,1]}}}]}
22c2dd0a {"at":"2027-01-07T04:23:52.295785Z","entries":[{"done":8},{"sent":{"number":9,"job":{"wrap":1}}}]}
eb23c89b {"at":"2027-01-07T04:23:52.396015Z","entries":[{"done":9}]}
0e32f232 {"at":"2027-01-07T04:23:52.496384Z","entries":[{"arrived":5},{"sent":{"number":10,"job":{"deliver":5}}}]}
6201c421 {"at":"2027-01-07T04:23:52.596724Z","entries":[{"done":10},{"sent":{"number":11,"job":{"stack":[5,1]}}}]}
98ac4435 {"at":"2027-01-07T04:23:52.696879Z","entries":[{"done":11}]}
f4e078ea {"at":"2027-01-07T04:23:52.797279Z","entries":[{"stopped":"shutdown"}]}
eb53c106 {"at":"2027-01-07T04:23:52.897380Z","entries":[{"halted":"conveyor"}]}
7b0c98e0 {"at":"2027-01-07T04:23:52.997630Z","entries":[{"halted":"robot"}]}
adc1a604 {"at":"2027-01-07T04:23:53.097867Z","entries":[{"halted":"wrapper"}]}
