n¡0õ¡0¼!¯ì€õå“¥þ±ÌkV07aêG/«<”