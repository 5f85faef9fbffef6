name,phone
Amina,+254700000101
Joseph Otieno,+254700000102
Wanjirũ,+254700000103
Peter Ng’ang’a,+254700000104
José,+254700000105
Christabel Nekesa Wanyonyi,+254700000106
Baraka,+254700000107
Halima,+254700000108
