@ Sy                                    @ Ly
          @ Awa     @ Ba      @
Nana @                                       @ Ami
               @ Ba      @ Sira    @ Bo
                         * Ali
= standing: Sy; Awa; 2/21; 2/31; Ly
= seated: Nana; 4/16; Sira; Bo; Ami
