# Each table, and the tables that its rows may link to.
table customers
table products -> customers
table orders -> customers
table items -> orders products

# The rows when the move starts.
row customers/1 = Corner Bakery
row products/1 -> customers/1 = rye loaf
row products/2 -> customers/1 = lemon tart
row orders/1 -> customers/1 = open
row orders/2 -> customers/1 = open
row items/1 -> orders/1 products/1 = 12
row items/2 -> orders/1 products/2 = 4
row items/3 -> orders/2 products/2 = 30

# The edits that arrive during it, in order.
update orders/1 = paid
delete orders/2
insert orders/3 -> customers/1 = open
insert items/4 -> orders/3 products/1 = 6
update products/1 = dark rye loaf
# This one is refused, since the item went with its order.
update items/3 = 24
update orders/1 = shipped
delete products/2
insert items/5 -> orders/3 products/1 = 2
update orders/3 = paid
