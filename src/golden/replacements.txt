Level 3, puzzle 36
  Dealt: Foghorn drawl, Night-shift yawn, Students' kick, Thieves' flip, *scooter
  Real: Foghorn drawl, Thieves' flip, Night-shift yawn, *scooter, Students' kick
  coffee: bopo > pubok
  dance: numolro > numolruk
  hat: rat > rak
  police: roput > putrok
  sleep: sansi > sisak
  *scooter: radu > raduk

Level 3, puzzle 92
  Dealt: Cabbies' shuffle, Cinema squeak, Fairground patter, Telegram thrift, *phone
  Real: Fairground patter, Telegram thrift, *phone, Cinema squeak, Cabbies' shuffle
  cat: vupakak > vupi
  dance: sindaka > sinkida
  kiss: rorta > rorti
  market: toma > tomi
  trouble: sutabot > suti
  *phone: saseket > saketse

Level 3, puzzle 264
  Dealt: Cinema squeak, Mock Latin, Telegram thrift, Thieves' flip, *tram
  Real: Thieves' flip, Cinema squeak, Telegram thrift, *tram, Mock Latin
  boss: pubaro > puba
  fool: paso > sopi
  moon: teba > bate
  pigeon: delsus > susdelus
  river: bosaton > bosa
  *tram: tanpor > tanporus

Level 4, puzzle 83
  Dealt: Foghorn drawl, Mock Latin, Night-shift yawn, Telegram thrift, Thieves' flip, *lift
  Real: Foghorn drawl, Thieves' flip, *lift, Telegram thrift, Mock Latin, Night-shift yawn
  boat: rokip > kipro
  boss: sino > nusi
  bridge: tas > tasu
  dance: demasup > dema
  moon: parso > suparu
  river: rumetu > rume
  *lift: dilnin > dilninu

Level 4, puzzle 191
  Dealt: Cabbies' shuffle, Cinema squeak, Night-shift yawn, Students' kick, Sweetheart talk, *subway
  Real: Cabbies' shuffle, Night-shift yawn, Students' kick, Sweetheart talk, *subway, Cinema squeak
  boss: pavan > pavaki
  coffee: peka > pekaki
  market: loransa > losaraki
  pigeon: nalu > naluki
  secret: lika > likaki
  shoes: roba > robaki
  *subway: disla > disli

Level 6, puzzle 75
  Dealt: Ferry slur, Market mumble, Newsboy's cry, Opera flourish, Telegram thrift, Thieves' flip, *lift, *scooter
  Real: Thieves' flip, *scooter, Telegram thrift, Opera flourish, *lift, Market mumble, Ferry slur, Newsboy's cry
  coffee: ron > rona
  dance: pubu > buvu
  fool: pasut > suva
  luck: datanbe > tana
  river: kup > kuva
  secret: puspa > vusa
  *lift: bupa > buva
  *scooter: sanko > sako

Level 6, puzzle 186
  Dealt: Bakers' twist, Newsboy's cry, Opera flourish, Telegram thrift, Thieves' flip, Winter sniffle, *cinema, *tram
  Real: Newsboy's cry, Winter sniffle, *cinema, Bakers' twist, *tram, Thieves' flip, Opera flourish, Telegram thrift
  alley: nok > noka
  boss: demoru > runbo
  cat: tunpor > portu
  friend: vaton > tonva
  police: varamop > mopra
  river: romo > monro
  *cinema: musakun > musaku
  *tram: bapora > bapo

Level 6, puzzle 248
  Dealt: Choirboy hum, Dockers' clip, Fairground patter, Opera flourish, Radio roll, Thieves' flip, *cinema, *lift
  Real: Choirboy hum, Radio roll, Opera flourish, *cinema, Fairground patter, Thieves' flip, *lift, Dockers' clip
  luck: pama > pamal
  money: mamil > mamilal
  police: suset > susetal
  rain: sato > sarol
  shoes: teman > temamal
  song: kan > kamal
  *cinema: tadar > dart
  *lift: sosrute > sosrut

Level 6, puzzle 317
  Dealt: Bakers' twist, Barrow-boy holler, Boxers' grunt, Choirboy hum, Newsboy's cry, Thieves' flip, *phone, *radio
  Real: Choirboy hum, Bakers' twist, *radio, Thieves' flip, Barrow-boy holler, Newsboy's cry, *phone, Boxers' grunt
  bridge: vuta > danvu
  debt: bimar > marbi
  pigeon: davamup > vamupo
  river: retulta > dultano
  shoes: veron > romve
  soup: parto > paro
  *phone: tupe > dupe
  *radio: kin > kino
