subscriber,name,monthly_fee,tower,backup_towers
S-101,Amina Wanjiru,2999,ruiru-tower,
S-102,Otieno Hardware,6500,kiambu-tower,
S-103,Karen Clinic,12000,karen-tower,kilimani-tower
S-104,Juma Mwangi,2000,karen-tower,
S-105,Faith Chebet,2999,kilimani-tower,
