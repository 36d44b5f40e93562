Across
1. Dance with metal on your soles
4. Sauce beside the sushi
7. Stretch of history
8. Shade
9. What a solver fills in
11. Bar bill
12. Do a surgeon's job
16. Broadcast
17. Scoreless, in soccer
18. Perfect score
19. It may be set

Down
1. Business card abbr.
2. "You ___ here"
3. Dressmaker's guide
4. The whole ___
5. "___ Town"
6. "Certainly"
10. Road surface
12. Granola grain
13. Dessert with a crust
14. Dead heat
15. It may go up beside a house
