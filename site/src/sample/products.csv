sku,length (in),width (in),height (in),weight (lb),padding (in),name
TEA,4.5,3,3,0.4,,Loose tea tin
COFFEE,7.5,3.5,2.5,0.8,0,Coffee beans
MUG,4.75,3.75,3.5,0.9,0.5,Stoneware mug
CANDLE,3.75,3.25,3.25,1.1,0.35,Fig candle
TOWEL,8,5.5,0.75,0.2,0,Tea towel
SOAP,3.5,2.5,1.25,0.3,0.1,Olive soap
NOTEBOOK,8.25,5.5,0.6,0.6,0.1,Recipe notebook
HONEY,3.5,2.75,2.75,1,0.5,Honey jar
DRIPPER,5.5,4.75,4,0.8,0.5,Coffee dripper
FILTERS,6.5,5,1.25,0.2,0,Paper filters
TEAPOT,8.5,6,5.5,1.9,0.75,Glazed teapot
BOWL,6.5,6.5,2.75,1,0.5,Breakfast bowl
PLATE,10.5,10.5,1,1.6,0.5,Dinner plate
COOKBOOK,10.25,8,1.1,2.6,,Cookbook
APRON,11,8.5,1.25,0.6,0,Linen apron
SPOON,12,2.25,1,0.2,0.1,Cherry spoon
KETTLE,11,7,6.5,2.1,,Gooseneck kettle
BOARD,15,9.5,0.9,2.8,,Walnut board
PIN,18.5,2.25,2.25,1.3,,Rolling pin
VASE,11.5,4.5,4.5,1.7,0.75,Glass vase
THROW,14,11,4,2.4,0,Wool throw
CUSHION,16,16,5,1.4,0,Cushion
SHADE,13,13,9,0.9,0.5,Paper lampshade
BROOM,52,9,2.5,1.8,,Corn broom
