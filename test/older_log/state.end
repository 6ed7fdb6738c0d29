
2478438653 12595 28 2 4656
