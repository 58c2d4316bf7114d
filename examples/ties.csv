name,entry_price,monthly_fee,monthly_fee_rise,departure_base,departure_start,departure_yearly,departure_cap,gain_share,loss_share,refurbishment,departure_minimum
Oak,600000,500,3%,entry,0%,6%,30%,50%,50%,20000,0
Ash,600000,500,3%,entry,0%,6%,30%,50%,50%,20000,30000
Elm,600000,900,3%,entry,0%,4%,35%,50%,50%,20000,0
