variable,group,population
village,Porto Novo,2100
village,São Francisco,1250
village,Boca do Lago,900
village,Santa Luzia,1150
village,Igarapé Preto,1400
village,Alto Jauari,980
village,Foz do Tapiri,420
age,18-34,3700
age,35-59,3200
age,60+,1300
sex,female,3950
sex,male,4250
