# Five dining philosophers, who each eat twice. `--search` finds no trouble in any order.
counter f0 = 0
counter f1 = 0
counter f2 = 0
counter f3 = 0
counter f4 = 0
condition both0: f0 == 0 and f1 == 0
condition both1: f1 == 0 and f2 == 0
condition both2: f2 == 0 and f3 == 0
condition both3: f3 == 0 and f4 == 0
condition both4: f4 == 0 and f0 == 0
invariant unshared: f0 <= 1 and f1 <= 1 and f2 <= 1 and f3 <= 1 and f4 <= 1
task p0 { repeat 2 {
  enter { wait until both0; f0 += 1; f1 += 1 }
  enter { f0 -= 1; f1 -= 1; signal both4; signal both1 } } }
task p1 { repeat 2 {
  enter { wait until both1; f1 += 1; f2 += 1 }
  enter { f1 -= 1; f2 -= 1; signal both0; signal both2 } } }
task p2 { repeat 2 {
  enter { wait until both2; f2 += 1; f3 += 1 }
  enter { f2 -= 1; f3 -= 1; signal both1; signal both3 } } }
task p3 { repeat 2 {
  enter { wait until both3; f3 += 1; f4 += 1 }
  enter { f3 -= 1; f4 -= 1; signal both2; signal both4 } } }
task p4 { repeat 2 {
  enter { wait until both4; f4 += 1; f0 += 1 }
  enter { f4 -= 1; f0 -= 1; signal both3; signal both0 } } }
