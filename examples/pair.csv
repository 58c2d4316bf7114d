name,entry_price,monthly_fee,monthly_fee_rise,departure_base,departure_start,departure_yearly,departure_cap,gain_share,loss_share,refurbishment
Banksia,600000,520,3%,entry,0%,6%,30%,50%,50%,25000
Wattle,600000,520,0%,entry,0%,12% 8% 5%,33%,0%,0%,0
