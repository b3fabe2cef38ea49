# A forgotten signal. The porter opens the door and tells nobody.
counter open = 0
condition door: open == 1

task ann, bob {
  enter { wait until door }
}

task porter {
  enter { open = 1 }
}
