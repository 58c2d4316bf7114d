name,entry_price,monthly_fee,monthly_fee_rise,departure_base,departure_start,departure_yearly,departure_cap,gain_share,loss_share,refurbishment,home_value
Small,450000,520,3%,entry,0%,6%,30%,50%,50%,25000,450000
Large,800000,520,3%,entry,0%,2%,10%,50%,50%,25000,800000
Discount,500000,600,3%,resale,3%,6%,35%,100%,100%,20000,612345.67
