Português	English
BCE	ECB
banco (m)	bank
margem (f)	bank
proposta de lei [law]; fatura [trade]	bill
responsável pelo relatório	rapporteur
