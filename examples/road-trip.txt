# A player starts on the console, and takes the phone on a trip with no signal.
best high_score highest
best fastest_lap lowest
collection achievements
total minutes
story war chapter=1 ally=none reward=none
story romance partner=none
device console
device phone

console: advance war chapter=2
console: add minutes 40
console: save
sync

phone: offline
phone: advance war chapter=3 ally=rebels reward=longbow
phone: advance romance partner=mira
phone: collect achievements outlaw
phone: score high_score 7200
phone: score fastest_lap 58
phone: add minutes 25
phone: save
phone: add minutes 10  # The battery dies before this is saved.
phone: crash

console: advance war chapter=3 ally=crown reward=greatsword
console: collect achievements knighted
console: score high_score 9100
console: score fastest_lap 64
console: add minutes 50
console: save
