kind,name,value
season,"San Isidro Olive Mill, 2026/27",
sale,Bulk oil,9480.00
sale,Bottles at the gate,1315.50
cost,Running the mill,1240.00
cost,Laboratory,185.25
fee,Milling,9.00
grade,Extra virgin,15
grade,Virgin,0
grade,Lampante,-20
yield,lowest,8
yield,highest,30
member,Ana Ruiz,1
member,José Molina,2
member,Carmen Vega,5
member,Iñaki Soto,12
total,loads,7
total,kg,11545.50
total,receipts,2624.50
