name,phone,Work date,place,foreman
Amina,+254700000101,Friday 14 May,Kisumu,Otieno
Joseph Otieno,+254700000102,Friday 14 May,Kisumu,Otieno
Baraka,+254700000107,14–15 May,Siaya,Akinyi
José,+254700000105,14–15 May,Siaya,Akinyi
Wanjirũ,+254700000103,14–15 May,Siaya,Akinyi
Halima,+254700000108,Monday 17 May,,Juma
