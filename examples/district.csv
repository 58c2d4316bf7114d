name,entry_price,monthly_fee,monthly_fee_rise,departure_base,departure_start,departure_yearly,departure_cap,gain_share,loss_share,refurbishment
Acacia,600000,1050,2%,entry,0%,3%,29%,100%,100%,22500
Banksia,677000,530,2%,resale,5%,12% 8% 5%,26%,40%,100%,30000
Boronia,692000,1050,2.75%,entry,5%,6%,32%,100%,100%,2500
Casuarina,603000,670,3%,resale,2%,6%,30%,100%,50%,12500
Correa,622000,750,2.5%,entry,0%,4%,29%,60%,60%,10000
Dianella,665000,590,2.5%,resale,3%,10% 5%,30%,60%,50%,27500
Eucalypt,675000,970,2.75%,entry,3%,4%,36%,100%,100%,35000
Grevillea,667000,600,3%,resale,2%,6%,32%,75%,50%,27500
Hakea,658000,865,2.75%,entry,5%,12% 8% 5%,32%,75%,100%,37500
Ironbark,628000,620,2.5%,resale,5%,5%,36%,75%,100%,22500
Jarrah,690000,750,3%,entry,2%,12% 8% 5%,27%,40%,100%,40000
Karri,687000,590,2%,resale,2%,12% 8% 5%,24%,40%,40%,7500
Lomandra,673000,520,2%,entry,2%,2.5%,27%,0%,0%,40000
Mallee,634000,500,2.5%,resale,0%,6%,35%,25%,25%,2500
Myrtle,646000,640,2.5%,entry,0%,3%,25%,40%,40%,0
Quandong,693000,420,2.75%,resale,2%,4%,26%,0%,0%,40000
Sassafras,600000,855,2%,entry,0%,4%,24%,75%,75%,27500
Tuart,680000,650,2%,resale,2%,5%,31%,60%,60%,22500
Waratah,670000,790,2%,entry,2%,10% 5%,30%,50%,50%,10000
Wattle,700000,550,2%,resale,2%,10% 5%,25%,50%,50%,35000
