name,entry_price,monthly_fee,monthly_fee_rise,departure_base,departure_start,departure_yearly,departure_cap,gain_share,loss_share,refurbishment
Banksia Classic,600000,520,3%,entry,0%,6%,30%,50%,50%,25000
Wattle Fixed,600000,520,0%,entry,0%,12% 8% 5%,33%,0%,0%,0
Jarrah Freehold,600000,900,3.5%,resale,3%,3%,35%,100%,100%,40000
Acacia Flexi,640000,1150,3%,entry,0%,2.5%,10%,25%,0%,10000
