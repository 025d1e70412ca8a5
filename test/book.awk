# Prints a large station's flock book: 30 lambings of 25,000 ewes by 300 rams, in no order. It has
# its own random numbers, so that every awk prints the same book.
function below(n) {
  seed = seed * 48271 % 2147483647
  return seed % n
}

function add(sex, sire, dam) {
  tag[++count] = sprintf("%d/%02d", ++number, year % 100)
  row[count] = tag[count] "," sex "," sire "," dam
  return count
}

# Moves n items, chosen at random, to the front of a list.
function draw(list, size, n,   at, other, item) {
  for (at = 0; at < n; at++) {
    other = at + below(size - at)
    item = list[at]; list[at] = list[other]; list[other] = item
  }
}

function lamb(ram, ewe,   sire, dam) {
  sire = below(100) < 3 ? "" : tag[ram]
  dam = below(100) < 1 ? "" : tag[ewe]
  if (below(2)) ram_lambs[ram_count++] = add("ram", sire, dam)
  else ewe_lambs[ewe_count++] = add("ewe", sire, dam)
}

BEGIN {
  seed = 1
  year = 1996
  for (n = 0; n < 25000; n++) ewes[n] = add("ewe")
  for (n = 0; n < 300; n++) rams[n] = add("ram")
  while (++year <= 2026) {
    number = ram_count = ewe_count = 0
    for (n = 0; n < 25000; n++) {
      ram = rams[below(300)]
      lamb(ram, ewes[n])
      if (below(10) < 3) lamb(ram, ewes[n])
    }

    draw(ewes, 25000, 6250); draw(ewe_lambs, ewe_count, 6250)
    for (n = 0; n < 6250; n++) ewes[n] = ewe_lambs[n]
    draw(rams, 300, 100); draw(ram_lambs, ram_count, 90)
    for (n = 0; n < 100; n++) rams[n] = n < 90 ? ram_lambs[n] : add("ram")
  }

  for (n = 0; n < 25000; n++) mates[ewes[n]]
  for (n = 0; n < 300; n++) mates[rams[n]]
  for (n = 0; n < count; n++) order[n] = n + 1
  draw(order, count, count)
  print "tag,sex,sire,dam,mate"
  for (n = 0; n < count; n++) print row[order[n]] "," (order[n] in mates ? "yes" : "no")
}
