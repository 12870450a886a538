equipment,uplink,backup_uplinks
nairobi-core,internet,
thika-fibre,nairobi-core,
ngong-microwave,nairobi-core,
ruiru-tower,thika-fibre,
kiambu-tower,thika-fibre,ngong-microwave
karen-tower,ngong-microwave,
kilimani-tower,nairobi-core,
