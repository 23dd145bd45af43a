@ Sy                                    @ Ly
          @ Awa     @ Ba      @
Nana @                                       @ Ami
               @ Ba      @ Sira    @ Bo
                         * Ali
