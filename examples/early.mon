# A signal that comes too early. Here it's handoff that goes wrong: Ann runs before the item is there.
counter items = 0
condition filled: items > 0

task ann {
  enter {
    wait unless filled
    items -= 1
  }
}

task cook {
  enter {
    signal filled
    items += 1
  }
}
