# The cook only signals when the shelf stops being empty. That works in the usual order, but
# `--search` finds one in which a wakeup is lost.
counter items = 0
condition filled: items > 0
invariant stock: items >= 0

task cook {
  repeat 2 {
    enter {
      items += 1
      if items == 1 { signal filled }
    }
  }
}

task ann, bob {
  enter {
    wait until filled
    items -= 1
  }
}
