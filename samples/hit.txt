Pause 1 (log line 1): breakpoint in thread 1
  Thread 1
    #0 on_hit at hero.lua:42
      Locals
        hero = table
          hp = 10
          shield = 2
          target = table [cycle back to #0 on_hit > Locals > hero]
          bag = table
            gold = 50
        route = table
          [1] = "gate"
          [2] = "well"
          [3] = "mill"
          <unknown: at least 197 more not fetched>

Pause 2 (log line 17): step in thread 1
  Thread 1
    #0 on_hit at hero.lua:43
      Locals
        hero = table
          hp = 7
          target = table [cycle back to #0 on_hit > Locals > hero]
          bag = table <unknown: not fetched>
        route = table
          [1] = "gate"
          [2] = "well"
          <unknown: at least 198 more not fetched>
        damage = 3

Changes from pause 1 to pause 2
  added    #0 on_hit > Locals > damage: <absent> -> 3
  changed  #0 on_hit > Locals > hero > hp: 10 -> 7
  removed  #0 on_hit > Locals > hero > shield: 2 -> <absent>
  unknown  #0 on_hit > Locals > hero > bag: contents not fetched at the later pause
  unknown  #0 on_hit > Locals > route > [3]: "mill" -> <unknown>
