page,panel,balloon,en,de,fr,pl
1,1,1,"The lighthouse has gone dark, and the ferry is due at nine.","Der Leuchtturm ist erloschen, und um neun Uhr soll die Fähre hier ankommen.","Le phare s’est éteint, et le ferry doit arriver à neuf heures !","Latarnia zgasła, a prom ma przypłynąć o dziewiątej."
1,1,2,Then we'd better start rowing.,Dann sollten wir jetzt besser anfangen zu rudern.,Alors on ferait mieux de se mettre à ramer.,To lepiej bierzmy się do wioseł.
1,2,1,"You do know how to row, don't you?","Du kannst doch hoffentlich rudern, oder etwa nicht?","Tu sais ramer, au moins ? Rassure-moi.","Umiesz chyba wiosłować, prawda?"
1,2,2,I once read a very good book about it.,"Ich habe vor vielen Jahren einmal ein ganz ausgezeichnetes Buch darüber gelesen, in dem sogar mehrere farbige Abbildungen von Ruderbooten und ihren Besatzungen waren.",J’ai lu un jour un très bon livre sur le sujet.,Czytałem kiedyś o tym bardzo dobrą książkę.
1,3,1,Give me the oars.,Gib mir sofort die Ruder.,Donne-moi ces rames.,Dawaj te wiosła.
1,4,1,Was the sea always this far up?,War das Meer eigentlich schon immer so weit oben?,La mer a toujours été aussi haute ?,Czy morze zawsze sięgało tak wysoko?
1,4,2,Less talk. More bailing!,"Weniger reden, mehr Wasser schöpfen!","Parle moins, écope plus !","Mniej gadaj, więcej wylewaj!"
