receipt,member,kind,amount,note
1,1,advance,1000.00,December
2,5,oil,285.00,50 litres
3,5,advance,1200.00,December
4,12,oil,114.00,20 litres
5,2,debt,25.50,From last season
