sku,due,quantity
tape,2027-01-14,50
labels,2027-01-04,20
