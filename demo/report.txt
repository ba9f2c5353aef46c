442079460000-442079460122 (123 numbers), held by Albion
  ok                     london > [strip 2, add 0] city > operator Albion
442079460123 (1 number), held by Borealis
  WRONG OPERATOR         london > [strip 2, add 0] city > operator Albion
442079460124-442079460199 (76 numbers), held by Albion
  ok                     london > [strip 2, add 0] city > operator Albion
442079460200-442079460299 (100 numbers), held by Borealis
  ok                     london > [strip 2, add 0] city > [add 5001] london > [strip 4] operator Borealis
442079460300-442079460399 (100 numbers), held by Albion
  ok                     london > [strip 2, add 0] city > operator Albion
  backup LOOP            london > [strip 2, add 0] city > [backup 1] docks > [backup 1] city: back with the same digits
442079460400-442079460409 (10 numbers), held by Albion
  LOOP                   london > [strip 2, add 0] city > docks > [strip 1, add 44] london: back with the same digits
442079460410-442079460499 (90 numbers), held by Albion
  DEAD END               london > [strip 2, add 0] city > docks: no rule matches
442079460500-442079460599 (100 numbers), not in the register
  vacant                 london > [strip 2, add 0] city: barred

600 numbers in 8 ranges: 399 ok, 100 vacant, 1 WRONG OPERATOR, 90 DEAD END, 10 LOOP; 100 with a FAULTY BACKUP
