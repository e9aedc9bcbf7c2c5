Which [[Draft]] was it?
