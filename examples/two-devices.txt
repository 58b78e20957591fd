best high_score highest
collection badges
total minutes
story war ally=none reward=none
device console
device phone

phone: offline
phone: score high_score 7200
phone: collect badges outlaw
phone: add minutes 25
phone: advance war ally=rebels reward=longbow

console: score high_score 9100
console: collect badges knighted
console: add minutes 90
console: advance war ally=crown reward=greatsword
