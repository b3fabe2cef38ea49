# A stolen wakeup. Ann is promised an item, but Bob reaches the monitor before she does.
counter items = 0
condition filled: items > 0

task ann {
  enter {
    wait unless filled
    items -= 1
  }
}

task cook {
  enter {
    items += 1
    signal filled
  }
}

task bob {
  enter {
    wait unless filled
    items -= 1
  }
}
