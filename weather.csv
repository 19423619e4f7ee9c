town,celsius,fahrenheit,heating,wind,year
"Ayr, UK",0,32,9,3,2026
Bath,5,41,7,1,2026
Cork,10,NA,6,4,2026
Derry,15,59,,1,2026
Ely,20,68,1,3,2026
