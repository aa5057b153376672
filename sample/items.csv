sku,on_hand,lead_days,pack_size,minimum,shelf_space
tape,20,3,10,0,100
gloves,12,5,12,60,120
boxes,40,2,25,50,100
labels,30,4,1,0,200
