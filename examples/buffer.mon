# A bounded buffer that's right under all three disciplines, since every wait tests again.
# The auditor's condition doesn't read `items`, so the masks save most of its rechecks.
counter items = 0
counter done = 0
condition filled: items > 0
condition roomy: items < 2
condition closed: done == 2

task auditor {
  enter { wait until closed }
}

task ann, bob {
  repeat 50 {
    enter {
      wait until filled
      items -= 1
      signal roomy
    }
  }
  enter {
    done += 1
    if done == 2 { broadcast closed }
  }
}

task cook {
  repeat 100 {
    enter {
      wait until roomy
      items += 1
      signal filled
    }
  }
}
