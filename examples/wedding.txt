# The Keïta family, after the wedding

               Seydou Keïta      ?
   Oumar Sy          @           @        Modibo
         @                                   @
                                                     @ Bakary
Nana ----------+
               |    Awa Traoré
               @         @         @ Fanta
     @                   * Ali               @
  Kadiatou                                    \
                                            Marie-Ange
