The [[Plan#Goals|goals]] are in the roadmap, and the [[Draft]] is nearly done.

To link to it, type `[[Draft]]`.
