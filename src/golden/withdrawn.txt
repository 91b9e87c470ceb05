Level 3, puzzle 36
  Dealt: Choirboy hum, Fairground patter, Telegram thrift, Thieves' flip, *taxi
  Real: Choirboy hum, *taxi, Telegram thrift, Thieves' flip, Fairground patter
  fool: baspik > pikbas
  liar: pele > lepelo
  pigeon: katirar > tikalo
  rain: rapan > pamralo
  soup: mamante > manmalo
  *taxi: risin > sinrilo

Level 3, puzzle 92
  Dealt: Dockers' clip, Mock Latin, Radio roll, Thieves' flip, *scooter
  Real: Mock Latin, *scooter, Radio roll, Thieves' flip, Dockers' clip
  cat: rupi > pir
  coffee: tot > rust
  fool: mokon > mokonus
  money: kapor > kaporus
  moon: taskoli > taskol
  *scooter: lesbok > bokles

Level 3, puzzle 264
  Dealt: Cinema squeak, Dockers' clip, Fairground patter, Thieves' flip, *subway
  Real: Cinema squeak, Thieves' flip, Dockers' clip, *subway, Fairground patter
  alley: badope > badop
  kiss: samatu > samat
  moon: tansora > tansor
  pigeon: meslut > lutmes
  rent: rema > mir
  *subway: peve > pevelo

Level 4, puzzle 83
  Dealt: Choirboy hum, Newsboy's cry, Night-shift yawn, Playground chant, Thieves' flip, *tram
  Real: Choirboy hum, *tram, Newsboy's cry, Thieves' flip, Night-shift yawn, Playground chant
  boss: semamo > moma
  coffee: ruten > temru
  dance: babosan > sambo
  fool: kasten > temka
  market: taratul > tulra
  trouble: ron > roro
  *tram: salden > densa

Level 4, puzzle 191
  Dealt: Cinema squeak, Jazz-club tag, Night-shift yawn, Telegram thrift, Thieves' flip, *phone
  Real: Jazz-club tag, Thieves' flip, Telegram thrift, *phone, Cinema squeak, Night-shift yawn
  boss: keva > kevi
  bread: kubasat > kubi
  bridge: darkil > kilda
  dance: daka > daki
  pigeon: vuros > rosvu
  police: torup > rupto
  *phone: ledap > leda

Level 6, puzzle 75
  Dealt: Barrow-boy holler, Boxers' grunt, Jazz-club tag, Night-shift yawn, Telegram thrift, Thieves' flip, *jukebox, *lift
  Real: Telegram thrift, Boxers' grunt, *lift, Jazz-club tag, Thieves' flip, Night-shift yawn, *jukebox, Barrow-boy holler
  boss: patu > patuzi
  dance: tisir > sirdi
  friend: durpek > pekdu
  luck: ransu > ransuzi
  market: tedoda > dedozi
  rent: tonoton > donozi
  *jukebox: kuvor > kuvoro
  *lift: kosaspa > kosaspazi

Level 6, puzzle 186
  Dealt: Arcade buzz, Bakers' twist, Barrow-boy holler, Lullaby lilt, Telegram thrift, Thieves' flip, *phone, *tram
  Real: Lullaby lilt, Bakers' twist, *phone, Thieves' flip, Telegram thrift, *tram, Barrow-boy holler, Arcade buzz
  cat: muba > banmu
  money: tasara > taza
  rain: res > lezo
  rent: morap > rapmo
  secret: melde > denmelo
  shoes: taporap > tapo
  *phone: mipo > pomi
  *tram: rotupon > rotupono

Level 6, puzzle 248
  Dealt: Barrow-boy holler, Dockers' clip, Ferry slur, Jazz-club tag, Thieves' flip, Winter sniffle, *neon, *radio
  Real: Barrow-boy holler, Ferry slur, *neon, Dockers' clip, Thieves' flip, *radio, Jazz-club tag, Winter sniffle
  coffee: munku > bunk
  friend: pares > respazi
  kiss: mup > buv
  luck: mibu > bib
  shoes: morapu > ravmozi
  soup: venmiki > bikven
  *neon: topa > top
  *radio: satosta > satostazi

Level 6, puzzle 317
  Dealt: Arcade buzz, Fairground patter, Hilltop accent, Night-shift yawn, Opera flourish, Thieves' flip, *cinema, *neon
  Real: Night-shift yawn, *neon, Thieves' flip, *cinema, Fairground patter, Arcade buzz, Opera flourish, Hilltop accent
  bread: bastor > tobese
  coffee: polu > lupolo
  friend: dasas > sedelo
  pigeon: satasa > setezelo
  rent: lopunes > lopunelo
  song: nusluta > nuslutelo
  *cinema: sumalun > sumelune
  *neon: run > rune
