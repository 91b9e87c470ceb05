Level 1, puzzle 42
  Dealt: Opera flourish, Telegram thrift, Thieves' flip
  Real: Telegram thrift, Opera flourish, Thieves' flip
  fool: taslun > tasluna
  pigeon: salol > salola
  shoes: virut > viruta
  soup: son > naso
  trouble: sotomun > toso

Level 2, puzzle 42
  Dealt: Arcade buzz, Dockers' clip, Mock Latin, Thieves' flip
  Real: Arcade buzz, Dockers' clip, Thieves' flip, Mock Latin
  fool: sosma > sosmus
  hat: potasa > tazpo
  kiss: venku > venkus
  luck: sabot > botsa
  rain: reson > zonre
  sleep: mokes > kesmo

Level 3, puzzle 42
  Dealt: Arcade buzz, Cabbies' shuffle, Mock Latin, Night-shift yawn, *phone
  Real: Night-shift yawn, *phone, Cabbies' shuffle, Arcade buzz, Mock Latin
  boat: surapon > supora
  bridge: rulseno > rulnoze
  gossip: narolo > naloro
  hat: palkak > palka
  moon: ropasto > rotopasus
  *phone: tamok > tamokus

Level 4, puzzle 42
  Dealt: Bakers' twist, Hilltop accent, Newsboy's cry, Opera flourish, Thieves' flip, *taxi
  Real: Newsboy's cry, *taxi, Bakers' twist, Thieves' flip, Opera flourish, Hilltop accent
  bridge: bes > bese
  dance: detupas > pestu
  friend: saradal > delre
  luck: tar > tere
  river: luladu > dunle
  song: rolma > menrole
  *taxi: puvabi > puvebine

Level 5, puzzle 42
  Dealt: Cabbies' shuffle, Choirboy hum, Fairground patter, Mock Latin, Newsboy's cry, *radio, *subway
  Real: Choirboy hum, *subway, Cabbies' shuffle, Fairground patter, *radio, Newsboy's cry, Mock Latin
  alley: vado > dolo
  dance: patabal > baltalo
  fool: nanivan > vamnilo
  friend: kep > kepus
  pigeon: kapun > kapumus
  secret: monpa > palo
  *radio: mavamol > vamolus
  *subway: tun > tunus

Level 6, puzzle 42
  Dealt: Jazz-club tag, Newsboy's cry, Night-shift yawn, Radio roll, Sweetheart talk, Thieves' flip, *phone, *subway
  Real: Night-shift yawn, *subway, Thieves' flip, Sweetheart talk, Radio roll, *phone, Jazz-club tag, Newsboy's cry
  friend: turo > ruzi
  hat: rirso > ririzi
  luck: mitumek > rumezi
  pigeon: merin > mezi
  police: pudo > puzi
  river: laror > lazi
  *phone: poro > rozi
  *subway: pun > nizi

Level 7, puzzle 42
  Dealt: Boxers' grunt, Dockers' clip, Fairground patter, Hilltop accent, Opera flourish, Telegram thrift, Thieves' flip, *jukebox, *phone
  Real: Telegram thrift, *jukebox, Dockers' clip, *phone, Fairground patter, Opera flourish, Hilltop accent, Thieves' flip, Boxers' grunt
  boat: tolsun > dolsune
  cat: biba > bebi
  police: patonde > petone
  shoes: dapu > pede
  sleep: ten > nete
  song: senrur > senrure
  *jukebox: supara > supere
  *phone: ruki > rukilo
