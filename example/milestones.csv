project,package,milestone,weight,achieved_on
WADI,2,Piles,40,2026-12-14
WADI,2,Piers,20,
WADI,2,Deck,40,
